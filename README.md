# Where Teams First Meet

A map analysis server for level editors. It speaks JSON lines over TCP.

    stet build
    tmp/main --listen 127.0.0.1:9000
