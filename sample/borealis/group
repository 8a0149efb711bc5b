root:x:0:
postgres:x:26:dmitri
sudo:x:27:bob
nobody:x:65534:
bob:x:1000:
asmith:x:1001:
designers:x:1500:asmith
developers:x:1501:bob,dmitri
