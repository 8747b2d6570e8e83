boot    boot.txt    at 0
kernel  kernel.txt  align 256K
root    root.txt    partition 1M at 0x240000 spare 256K
