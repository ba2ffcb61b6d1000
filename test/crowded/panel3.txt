v1: B D A- B D D
v2: A- B C D D D
v3: A B C B- C D
v4: A B C B C D D
v5: A- B C D D
v6: A B C B C
v7: A B
v8: A B C
v9: C- B- A C- B- B C
v10: C- B- B C
v11: A B C B C D
v12: A B C B C D
v13: B C D B D D
