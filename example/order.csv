test
spin-up
servo
hot-write
full-scan
hot-read
cold-seek
quick-scan
vibration
