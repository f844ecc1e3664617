step,energy,seconds
1,-76.0210,3.1
2,,2.9
solver restarted
3,-76.0268,3.4
