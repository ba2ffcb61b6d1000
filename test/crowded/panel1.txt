v1: A F- G H J
v2: B D G J
v3: D
v4: A D E
v5: D G J
v6: D H K L-
v7: D G H L-
v8: A C D E G H
v9: D G H K
v10: D G I
v11: A D E G H
v12: A D G L-
v13: A D G H J
v14: A D E G H K
v15: A D G H I K L-
v16: A D H J K L-
v17: A D G H J K L- M-
v18: A D G
v19: D G H K L-
v20: A D G H J K L-
v21: A D G J
