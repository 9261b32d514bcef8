# Made-up logs from a soil sensor. The last two lines are rejected.
soil link 512 ok
soil erase 512 22820
soil write 512 3060
soil link 1024 ok
soil erase 1024 43870
soil write 1024 5707
soil link 2048 lost
soil link 4096 lost
soil link 512 ok
soil erase 512 22587
soil write 512 3110
soil link 1024 ok
soil erase 1024 43588
soil write 1024 5708
soil link 2048 ok
soil erase 2048 86174
soil write 2048 10933
soil link 4096 lost
soil link 512 ok
soil erase 512 22619
soil write 512 3076
soil link 1024 ok
soil erase 1024 43410
soil write 1024 5518
soil link 2048 lost
soil link 4096 ok
soil erase 4096 169030
soil write 4096 21575
soil link 512 ok
soil erase 512 22698
soil write 512 3093
soil link 1024 ok
soil erase 1024 44234
soil write 1024 5610
soil link 2048 ok
soil erase 2048 85228
soil write 2048 11166
soil link 4096 lost
soil link 512 lost
soil link 1024 lost
soil link 2048 ok
soil erase 2048 85036
soil write 2048 11055
soil link 4096 lost
soil link 512 ok
soil erase 512 22251
soil write 512 3150
soil link 1024 ok
soil erase 1024 44037
soil write 1024 5707
soil link 2048 ok
soil erase 2048 85059
soil write 2048 10980
soil link 4096 ok
soil erase 4096 169763
soil write 4096 21648
soil link 512 ok
soil link 1024 ok
soil link 2048 lost
soil link 4096 ok
soil link 512 ok
soil link 1024 ok
soil link 2048 ok
soil link 4096 lost
soil link 512 lost
soil link 1024 ok
soil link 2048 ok
soil link 4096 ok
soil link 512 ok
soil link 1024 ok
soil link 2048 ok
soil link 4096 ok
soil link 512 ok
soil link 1024 ok
soil link 2048 ok
soil link 4096 lost
soil link 512 lost
soil link 1024 lost
soil link 2048 lost
soil link 4096 lost
soil link 512 ok
soil link 1024 ok
soil link 2048 lost
soil link 4096 lost
soil link 512 ok
soil link 1024 lost
soil link 2048 lost
soil link 4096 lost
soil link 512 ok
soil link 1024 ok
soil link 2048 ok
soil link 4096 ok
soil link 512 ok
soil link 1024 lost
soil link 2048 ok
soil link 4096 ok
soil link 512 ok
soil link 1024 ok
soil link 2048 lost
soil link 4096 ok
soil link 512 ok
soil link 1024 ok
soil link 2048 lost
soil link 4096 lost
soil link 512 ok
soil link 1024 ok
soil link 2048 ok
soil link 4096 ok
soil link 512 ok
soil link 1024 ok
soil link 2048 ok
soil link 4096 lost
soil link 512 ok
soil link 1024 lost
soil link 2048 ok
soil link 4096 lost
soil link 512 ok
soil link 1024 ok
soil link 2048 lost
soil link 4096 lost
soil link 512 ok
soil link 1024 ok
soil link 2048 ok
soil link 4096 lost
soil link 512 ok
soil link 1024 lost
soil link 2048 lost
soil link 4096 lost
soil link 512 ok
soil link 1024 ok
soil link 2048 ok
soil link 4096 ok
soil link 512 ok
soil link 1024 lost
soil link 2048 ok
soil link 4096 ok
soil link 512 lost
soil link 1024 ok
soil link 2048 lost
soil link 4096 lost
soil link 512 lost
soil link 1024 ok
soil link 2048 lost
soil link 4096 lost
soil link 512 ok
soil link 1024 ok
soil link 2048 ok
soil link 4096 lost
soil link 512 lost
soil link 1024 lost
soil link 2048 ok
soil link 4096 lost
soil erase 512 -20488
gate link 512 lost
