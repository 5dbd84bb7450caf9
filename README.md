# Before the Rain

A push-your-luck picnic, played over TCP with a line-by-line client.

    stet build
    tmp/main --listen 127.0.0.1:9000
