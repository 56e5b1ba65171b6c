
3512718112 13160 57 2 3943
