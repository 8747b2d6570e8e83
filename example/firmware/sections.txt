boot    boot.txt    at 0
kernel  kernel.txt  align 256K
