v1: A C
v2: D E- F
v3: B D
v4: B D E- F
v5: B- D J K
v6: B D E- F I
v7: B D I
v8: B D E- F G I J
v9: B D E- F G J K
v10: B D J
v11: B D H-
v12: B D E- F G H I J
v13: B- D H J K
v14: B D E- F G I
v15: B D F G H I J
v16: B D E- F G I J K
v17: B D E- F G H
v18: B D E- F G I J
v19: B D F G
v20: B C E- F G I J K
v21: B D E- G- F-
