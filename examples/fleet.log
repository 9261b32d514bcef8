# Four units of one device. Only the first logged its flash.
soil/1 erase 512 22700
soil/1 erase 2048 85500
soil/1 write 512 3060
soil/1 write 2048 11000
soil/1 link 512 ok
soil/1 link 512 ok
soil/1 link 512 ok
soil/1 link 512 ok
soil/1 link 512 ok
soil/1 link 512 ok
soil/1 link 512 ok
soil/1 link 512 ok
soil/1 link 512 ok
soil/1 link 512 ok
soil/1 link 512 ok
soil/1 link 512 ok
soil/1 link 512 ok
soil/1 link 512 ok
soil/1 link 512 ok
soil/1 link 512 ok
soil/1 link 512 ok
soil/1 link 512 ok
soil/1 link 512 ok
soil/1 link 512 lost
soil/1 link 2048 ok
soil/1 link 2048 ok
soil/1 link 2048 ok
soil/1 link 2048 ok
soil/1 link 2048 ok
soil/1 link 2048 ok
soil/1 link 2048 ok
soil/1 link 2048 ok
soil/1 link 2048 ok
soil/1 link 2048 ok
soil/1 link 2048 ok
soil/1 link 2048 ok
soil/1 link 2048 ok
soil/1 link 2048 ok
soil/1 link 2048 ok
soil/1 link 2048 ok
soil/1 link 2048 ok
soil/1 link 2048 ok
soil/1 link 2048 lost
soil/1 link 2048 lost
soil/2 link 512 ok
soil/2 link 512 ok
soil/2 link 512 ok
soil/2 link 512 ok
soil/2 link 512 ok
soil/2 link 512 ok
soil/2 link 512 ok
soil/2 link 512 ok
soil/2 link 512 ok
soil/2 link 512 lost
soil/2 link 2048 ok
soil/2 link 2048 ok
soil/2 link 2048 ok
soil/2 link 2048 ok
soil/2 link 2048 ok
soil/2 link 2048 ok
soil/2 link 2048 ok
soil/2 link 2048 ok
soil/2 link 2048 lost
soil/2 link 2048 lost
soil/17 link 512 ok
soil/17 link 512 ok
soil/17 link 512 ok
soil/17 link 512 ok
soil/17 link 512 lost
soil/17 link 512 lost
soil/17 link 2048 ok
soil/17 link 2048 lost
soil/17 link 2048 lost
soil/17 link 2048 lost
soil/17 link 2048 lost
soil/17 link 2048 lost
soil/30 link 1024 ok
soil/30 link 1024 ok
soil/30 link 1024 ok
