step,energy,seconds
1,-76.0211,2.2
2,,2.0
solver restarted
3,-76.0291,2.5
