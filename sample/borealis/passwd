root:x:0:0:root:/root:/bin/bash
postgres:x:26:26:PostgreSQL:/var/lib/pgsql:/bin/bash
nobody:x:65534:65534:Kernel Overflow User:/:/sbin/nologin
# People
bob:x:1000:1000:Bob Okafor:/home/bob:/bin/zsh
asmith:x:1001:1001:Alice Smith:/home/asmith:/bin/bash
dmitri:x:1002:1500:Dmitri Volkov:/home/dmitri:/bin/bash
