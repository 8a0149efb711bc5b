root:x:0:
sudo:x:27:alice
backup:x:34:carmen
postgres:x:110:
nogroup:x:65534:
alice:x:1000:
bob:x:1001:
developers:x:1500:alice,bob
