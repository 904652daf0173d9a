test,minutes,celsius,after
spin-up,2,25,
servo,15,25,spin-up
quick-scan,20,25,servo
full-scan,90,25,servo
hot-write,25,55,servo
hot-read,20,55,hot-write
cold-seek,10,5,servo
vibration,30,25,spin-up
