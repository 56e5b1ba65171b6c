
965573390 6383 16 2 4041
