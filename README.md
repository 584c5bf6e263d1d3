# Welsh Reading Helper

A TCP server that traces Welsh words to their dictionary forms, for a reading app.

    stet build
    tmp/main --listen 127.0.0.1:7070 --tables tables
