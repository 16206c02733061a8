# Triggered bench oscilloscope

A TCP server that samples made-up signals, triggers on them and measures what it captured.

    stet build
    tmp/main --listen 127.0.0.1:5025
