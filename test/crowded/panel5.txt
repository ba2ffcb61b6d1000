v0: s0 s1 s2 s3 s4 s5 s6 s3 s4 s5 s6 s7 s8 s9 s10 s11x s12 s13x s14 s15 s16 s17 s18- s19 s20 s21 s22x s23x s24x s25x s29x s30 s31 s32 s33 s34 s35 s36 s37 s38 s39 s40 i947 s41x s42- s43 s44 s45 s46 s47x- s48x s49x
v1: s0 s1 s2 s3 s4 s6- s5- s3 s4 s5 s6 s7 s8 s9 s10 s11x s12 s13x s14 s15 s16 s17 s18- s19 s20 s21 s22x s23x s24x s25x s29x s29x s30 s31 s32 s33 s34 s35 s36 s37 s38 s39 s40 i947 s41x s42- s43 s44 s45 s46 s47x- s48x s49x
v2: s0 s0 s1 s2 s3 s4 s5 s6 s7 s8x s9x s10x s11x s12 s13 s14 s15 s16 s17 s18- s19 s20 s21 s22x s23x s24x s25x s26 s27 s28 s29 s30 s31 s32 s33 s34 s35 s36 s37 s38 s39 s40 s41x s42- s43 s44 s45 s46 s47- s48 s49
v3: s0 s1 s2 s3 i172 s4 s5 s6 s7 s8 s9 s10 s13 s14 s15 s16 s17 s18- s19 s20 s21 s22x s23x s24x s25x s26 s27 s28 s29x s30 s31 s32 s33 s34 s35 s36 s37 s38 s39 s40 i947 s41x s42- s43 s44 s45 s46 s47- s48 s49
v4: s0 s1 s2 s3 i172 s4 s5 s6 s7 s8 s9 s10 s13 s14 s15 s16 s17 s18- s19 s20 s21 s22x s23x s24x s25x s26 s27 s28 s29x s30 i425 s31 s32 s33 s34 s35 s36 s37 s38 s39 s40 i947 s41x s42- s43 s44 s45 s46 s47- s48 s49
v5: s0 s0 s1 s2 s3 s4 s5 i679 s6 s7 s8x s9x s10x s11x s12 s13 s14 s15 s16 s17 s18- s19 s20 s21 s22x s23x s24x s25x s26 s27 s28 s29 s30 s31 s32 s33 s34 s35 s36 s37 s38 s39 s40 s45 s46 s47- s48 s49
v6: s0 s1 s2 s3 s4 s8 s9 s10 s11 s12 s13 s14 s15 s16 s17 s18- s19 s20 s21 s22x s23x s24x s25x s26 s27 s28 s29 s30x s31x s33 s34 s35 s36 s37 s38 s39 s40 s41x s42- s43 s44x s45 s46 s47- s48 s49
v7: s0 s1 s2 s3 s4 s5 s6 s7 s8 s9 s10 s11x s12 s13x s14 s15 s16 s17 s18- s19 s20 s21 s22x s23x s24x s25x s29x s30 s31 s32 s33 s34 s35 s36 i248 s37 s38 s39 s40 i947 s41x s42x- s43x s44x s45x s46 s47x- s48x s48x s49x
v8: s0 s1 i283 s2 s3 s4 s5 s6 s7 s8 s9 s10 s11 s12 s17 s18- s19 s20 s21 s22x s23x s24x s25x s26 s27 s28 s29 s30x s31x s33 s34 s35 s36 s37 s38 s39 s40 s41x s42- s43 s44 s45 s49- s48- s47 s46-
v9: s0 i578 s1 s2 s3 i172 s4 s7- s6- s5- s8 s9 s10 s13 s14 s15 s16 s17 s18- s19 s20 s21 s22x s23x s24x s25x s26 s27 s28 s29x s30 i425 s31 s32 s33 s34 s35 s36 s37 s38 s39 s40 i947 s41x s42- s43 s44 s45 s46 s47- s48 s49
v10: s0 s1 s2 s3 s4 s5 s6 s3 s4 s5 s9- s8- s7- s6- s10x s11x s12 s13x s14 s15 s16 s17 s18- s19 s20 s21 s22x s23x s24x s25x s29x i398 s30 s31 s32 s33 s34 s35 s36 s37 s38 s39 i629 s40 i947 s41x s42- s43x s44x s46 s47x- s48x s49x
v11: s0 s1 s2 s3 s4 s5 s6 s3 s4 s8- s7- s6- s10 s11x s12 s13x s14 s15 s16 s17 s18- s19 s20 s21 s22x s23x s24x s25x s29x s30 s31 s32 s33 s34x s35x s36x s37x s38 s39 i629 s40 i947 s41x s42- s43 s44 s45 s49x
v12: s0 s0 s1 s2 s3 s4 s5 i679 s6 s7 s8x s9x s10x s11x s12 s13 s14 s15 s16 s17 s18- s19 s20 s21 s22x s23x s24x s25x s26 s27 s28 s29 s30 s31 s32 s33 s34 s35 s36 s37 s38 s39 s40 s45 s46 s47- s48 i633- s49
v13: s0 s1 s2 s3 s4 s5 s6 s7 s8 s9 s10 s11 s12 s13 s14 s15 s16 s17 s18- s19 s20 s21 s22x s23x s24x s25x s26 s27 s28 s29 s30 s31 s32 s33 s34 s35 s36 s37 s38 s39 s40 s41x s42- s43 s44 s45 s46 s47- s48 s49
v14: s0 s1 s2 s3 s4 s5 s6 s7 s8 s9 s10 s11 s12 s13 s14 s15 s16 s18- s19 s20 s21 s22x s23x s24x s25x s26 s27 s28 s29x s30 s31 s32 s33 s34 s35 s36 s37 s38 s39 s40 i947 s41x s42- s43 s44 i9- s45 s46 s47- s48 s49
v15: s0 s1 s2 s3 s4 s5 s4 s5 s6 s7 s8 s9 s10 s11x s12 s13x s14 s15 s16 s17 s18- s19 s20 s21 s22x s23x s24x s25x s29x s30 s31 s32 s33 s34 s33 s34 s35 s36 s37 s38 s39 s40 i947 s41x s42x- s43x s44x s45x s46 s47x- s48x s49x
v16: s0 s1 s2 s3 s4 s5 s6 s7 s8 s9 s10 s11 s12 s13 s14 s15 s16 s17 s18- s19 s20 s21 s22x s23x s24x s25x s26 s27 s28 s29x s30 s31 s32 s33 s34 s35 s36 s37 s38 s39 s40 i947 s41x s42- s43 s44 i9- s45 s46 s47- s48 s49
v17: s0 s1 s2 s3 i172 s4 s5 s6 s7 s8 s9 s10 s13 s14 s15x s16x s17x s18x- s16 s17 s18- s19 s20 s21 s22x s23x s24x s25x s26x s27x s28x s29x s30 s31 s32 s33 s34 s35 s36 s37 s38 s39 s40 i947 s41x s42- s43 s44 s45 s46 s47- s48 s49
v18: s0 s1 s2 s3 s4 s5 s6 s7 s8 s9 s10 s11 s12 s13 s14 s15 s16 s17 s18- s19 s20 s21 s22x s23x s24x s25x s26 s27 s28 s29x s30 s31 s32 s33 s34 s35 s36 s37 s38 s39 s40 i947 s41x s42- s43 s44 s45 s48 s49
v19: s0 s0 s1 s2 s3 s4x s5x i679x s6x s7 s8x s9x s10x s11x s12 s13 s14 s15 s16 s17 s18- s19 s20 s21 s22x s23x s24x s25x s26 s27 s28 s29 s30 s31 s32 s33 s34 s35 s36 s37 s38 s37 s38 s39 s40 s45 s46 s47- s48 s49
v20: s0 s1 s2 s3 s4 s5 s6 s8 s9 s10 s11 s12 s13x s14 s15 s16 s17 s18- s19 s20 s21 s22x s23x s24x s25x s29x s30 s31 i332 s32 s33 s34 s35 s36 s37 s38 s39 s40 i947 s41x s42- s43 s44 s45 s46 s47x- s48x s49x
v21: s0 s1 s2 s3 s4 s5 s6 s7 s8 s9 s10 s11 s12 s17 s18- s19 s20 s21 s22x s23x s24x s25x s26 s27 s28 s29 s30x s31x s33 s34 s35 s36 s37 s38 s39 s40 s41x s42- s43 s44 s45 s49- s48- s47 s46-
v22: s0 s1 s2 s3 s4 s5 s6 s7 s8 s9 s10 s11x s12x s13xx s14x s15x s16 s17 s18- s19 s20 s21 s22x s23x s24x s25x s29x s30 s31 s32 s33 s34 s35 s36 s37 s38 s39 s40 i947 s41x s42x- s43x s44x s45x s46 s47x- s48x s49x
v23: s0 s1 s2 s3 s4 s5 s6 s7 s8 s9 s10 s11 s12 s13 s14 s15 s16 s17 s18- s19 s20 s21 s22x s23x s24x s25x s26 s27 s28 s29x s30 s31 s32 s33 s34 s35 s36 s37 s38 s39 s40 i947 s41x s42- s43 s44 s45 s46 s47- s48 s49
v24: s0 s1 s2 s3 s4 s5 s6 s7 s8 s9 s10 s11 s12 s13 s14 s15 s16 s17 s18- s19 s20 s21 s22 s23 s24- s25 s26 s27 s28 s29 s30 s31 i607 s32 s33 s34 s35 s36 s37 s38 s39 s40 s41 s43- s42 s44 s45 s46 s47- s48 s49
v25: s0 s1 s2 s3 s4 s5 s6 s7 s8 s9 s10 s11 s12 s13 i954- s14 s15 s16 s17 s18- s19 s20 s21 s22x s23x s24x s25x s26 s27 s28 s29 s30x s31x s33 s34 s35 s36 s37 s35 s36 s37 s38 s39 s40 s41x s42- s43 s44x s45 s46 s47- s48 s49
v26: s0 s1 s2 s3 s4 s5 s6 s7 s8 s9 s10 s11 s12 s13 s14 s15 s16 s17 s18- s19 s20 s21 s22x s23x s24x s25x s26 s27 s28 s29 s30x s31x s33 s34 s35 s36 s37 s38 s39 s40 s41x s42- s43 s44x s45 s46 s47- s48 s49
v27: s0 s1 s2 s3 s4 s5 s6 s7 s11 s12 s13 s14 s15 s16 s17 s18- s19 s20 s21 s22x s23x s24x s25x s26 s27 s28 s29x s30 s31 s32 s33 s34 s35 s36 s37 s38 s39 s40 i947 s41x s42- s43 s44 s45 s48 s49
v28: s0 s1 s2 s3 s4 s5 s6 s3 s4 s5 s9- s8- s7- s6- s10 s11x s12 s13x s14 s15 s16 s17 s18- s19 s20 s21 s22x s23x s24x s25x s29x s30 s31 s32 s33 s34 s35 s36 s37 s38 s39 i629 s40 i947 s41x s42- s43 s44 s45 s46 s47x- s48x s49x
v29: s0 s1 s2 s3 s4 s5 s6 s3 s4 s5 s9- s8- s7- s11x s12 s13x s14 s15 s16 s17 s18- s19 s20 s21 s22x s23x s24x s25x s29x i398 s30 s31 s32 s33 s34 s35 s36 s37 s38 s39 i629 s40 i947 s41x s42- s43x s44x s46 s47x- s48x s49x
v30: s0 s1 s2 s3x s4 s5 s6 s3 s4 s5 s9- s8- s7- s6- s10 s11x s12 s13x s14 s15 s16 s17 s18- s19 s20 s21 s22x s23x s24x s25x s29x s30 s31 s32 s33 s34 s35 s36 s37 s38 s39 i629 s40 i947 s41x s42- s43 s44x s45x s46x s47x- s48x s49x
v31: s0 s1 s2 s3x s4 s5 s6 s3 s4 s5 s9- s8- s7x- s6x- s10x s11x s12 s13x s14 s15 s16 s17 s18- s19 s20 s21 s22x s23x s24x s25x s29x s30 s31 s32 s33 s34 s35 s36 s37 s38 s39 i629 s40 i947 s41x s42- s43 s44 s45 s46 s47x- s48x s49x
v32: s0 s1 s2 s3 s4 s5 s6 s7 s8 s9 s10 s11 s12 s13x s14 s15 s16 s17 s18- s19 s20 s21 s22x s23x s24x s25x s29x s30 s31 s32 s33 s34 s35 s36 s37 s38 s39 s40 i947 s41x s42- s43 s44 s45 s46 s47- s48 s49
v33: s0 s1 s2 s3 s4 s5 s6 s7 s8 s9 s10 s11 s12 s13 s14 s15 s16 s17 s18- s19 s22x- s21- s20- s19 s20 s21 s24x s25x s27- s26- s28 s29 s30 s31 s32 s33 s34 s35 s36 s37 s38 s39 s40 s41x s42- s43 s44 s45 s46 s47- s48
v34: s0 s1 s2 s3x s4 s5 s6 s3 s4 s5 s9- s8- s7x- s6x- s10x s11x s12 s13x s14 s15 s16 s17 s18- s19 s20 s21 s22x s23x s24x s25x s29x s30 s31 s32 s33 s34 s35 s36 s37 s38 s39 i629 s40 i947 s41x s42- s43 s44 s45 s46 s47x- s48x s49x
v35: s0 s1 s2 s3x s4 s5 s6 s3 s4 s5 s9- s8- s7- s6- s10 s11x s12 s13x s14 s15 s16 s17 s18- s19 s20 s21 s22x s23x s24x s25x s29x s30 s31 s32 s33 s34 s35 s36 s37 s38 s39 i629 s40 i947 s41x s42- s43 s44 s45 s46 s47x- s48x s49x
v36: s0 s1 s2 s3 s4 s5 s6 s7 s8 s9 s10 s11x s12 s13x s14 s15 s16 s17 s18- s19 s20 s21 s22xx s23xx s24x s25x s29x s30 s31 s32 s33 s34 s35 s36 i248 s37 s38 s39 s40 i947 s41x s42x- s43x s44x s45x s46 s47x- s48x s48x s49x
v37: s0 s1 s2 s3 s4 s2 s3 s4 s5 s6 s7 s8 s9 s10 s11 s12 s13 s14 s15 s16 s17 s18- s19 s20 s21 s22 s23 s24- s25 s26 s27 s28 s29 s30 s31 i607 s32 s33 s34 s35 s36 s37 s38 s39 s40 s41 s43- s42 s44 s45 s46 s47- s48 s49
v38: s0 s1 s2 s3 s4 s5 s6 s8 s9 s10 s11 s12 s13xx s14x s15 s16x s17x s18x- s19x s21 s22x s23x s30 s31 i332 s32 s33 s34 s35 s36 s37 s38 s39 s40 i947 s41x s42- s43 s44 s45 s46 s47x- s48x s49x
v39: s0 s1 s2 s3 s4 s5 s6 s3 s4 s5 s9- s8- s7- s6- s10 s11x s12 s13x s14 s15 s16 s17 s18- s19 s20 s21 s22x s23x s24x s25x s29x s30 s31 s32 s33 s34x s35x s36x s37x s38 s39 i629 s40 i947 s41x s42- s43 s44 s45 s49x
v40: s0 s1 s2 s3 s4 s5 s6 s7 s8 s9 s10 s11 s12 s13 s14 s15 s16 s17 s18- s19 s20 s21 s22x s23x s24x s25x s26 s27 s28 s29 s30 s31 s32 s33 s34 s35 s36 s37 s38 s39 s40 s41x s42- s43 s44 s45 s46 s47- s48 s49
v41: s0 s1 s2 s3 s4 s5 s6 s3 s4 s5 s9- s8- s7- s6- s10 s11x s12 s13x s14 s15 s16 s17 s18- s19 s20 s21 s22x s23x s24x s25x s29x s30 s31 s32 s33 s34 s35 s36 s37 s38 s39 i629 s40 i947 s41x s42- s43 s44 s45 s46 s47x- s48x s49x
v42: s0 s1 s2 s3 s4 s5 s6 s7 s8 s9 s10 s11 s12 s13x s14 s15 s16 s17 s18- s19 s20 s21 s22x s23x s24x s25x s29x s30 s31 s32 s33 s34 s35 s36 s37 s38 s39 s40 i947 s41x s42- s43 s44 s45 s46 s47x- s48x s49x
v43: s0 s1 s2 s3 s4 s5 s6 s3 s4 s5 s9- s8- s7- s6- s10x s11x s12 s13x s14 s15 s16 s17 s18- s19 s20 s21 s22x s23x s24x s25x s29x s30 s31 s32 s33 s34 s35 s36 s37 s38 s39 i629 s40 i947 s41x s42- s43x s44x s45x s46 s47x- s48x s49x
v44: s0 s1 s2x s5 s6 s3 s4 s5 s9- s8- s7- s6- s10 s11x s12 s13x s14 s15 s16 i293- s17 s18- s19 s20 s21 s22x s23x s24x s25x s29x s30 s31 s32 s33 s34 s35 s36 s37 s38 s39 i629 s40 i947 s41x s42- s43 s44 s45 s46 s47x- s48x s49x
v45: s0 s1 s2 s3x s4 s5 s6 s3 s4 s5 s9- s8- s7- s6- s10 s11x s12 s13x s14 s15 s16 s17 s18- s19 s20 s21 s22x s23x s24x s25x s29x s30 s31 s32- s33 s34 s35 s36 s37 s38 s39 i629 s40 i947 s41x s42- s43 s44 s45 s46 s47x- s48x s49x
v46: s0 s1 s2 s5 s6 s3 s4 s5 s9- s8- s7- s6- s10 s11x s12 s13x s14 s15 s16 s17 s18- s19 s20 s21 s22x s23x s24x s25x s29x s30 s31 s32 s33 s34 s35 s36 s37 s38 s39 i629 s40 i947 s41x s42- s43 s44 s45 s46 s47x- s48x s49x
v47: s0 s1 s2 s3 s4 s5 s6 s3 s4 s5 s6 s7 s8 s9 s10 s11x s12 s13x s14 s15 s16 s17 s18- s19 s20 s21 s22x s23x s24x s25x s29x s30 s31 s32 s33 s34 s35 s36 s37 s38 s39 s40 i947 s41x s42- s43 s44 s45 s46 s47x- s48x s49x
v48: s0 s1 s2 s3 s4 s5 s6 s7 s4 s5 s6 s7 s8 s9 s10 s11 s12 s13 s14 s15 s16 s17 s18- s19 s20 s21 s22x s23x s24x s25x s26 s27 s28 s29 s30 s31 s32 s33 s34 s35 s36 s37 s38 s39 s40 s41x s42- s43 s44 s45 s46 s47- s48 s49
v49: s0 s1 s2 s3 s4 s5 s6 s8 s9 s10 s11 s12 s13x s14 s15 s16 s17 s18- s19 s21 s22x s23x s24x s25x s29x s30 s31 i332 s32 s33 s34 s35 s36 s37 s38 s39 s40 i947 s41x s42- s43 s44 s45 s46 s47x- s48x s49x
v50: s0 s1 s2 s3 s4 s5 s6 s7 s8 s9 s10 s11 s12 s13 s14 s15 s16 s17 s18- s19 s20 s21 s22x s23x s24x s25x s26 s27 s28 s29 s30x s31x s33 s34 s35 s36 s37 s38 s39 s40 s41x s42- s43 s44x s45 s46 s47- s48 s49
v51: s0 s1 s2 s3 s4 s5 s6 s9- s8- s7- s6- s10 s11x s12 s13x s14 s15 s16 s17 s18- s19 s20 s21 s22x s23x s24x s25x s29x s30 s31 s32 s33 s34x i814 s35x s36x s37x s38 s39 i629 s40 i947 s41x s42- s43 s44 s45 s49x
v52: s0 s1 s2 s3 s4 s2 s3 s4 s5 s6 s7 s8 s9 s10 s11 s12 s13 s14 s15 s16 s17 s19 s20 s21 s22 s23 s24- s25 s26 s27 s28 s29 s30 s31 i607 s32 s33 s34 s35 s36 s37 s38 s39 s40 s41 s43- s42 s44 s45 s46 s47- s48 s49
v53: s0 s1 s2 s3 s4 s5 s6 s8 s9 s10 s11 s12 s13x s14 s15 s16 s17 s22x s23x s24x s25x s29x s30 s31 i332 s32 s33 s34 s35 s36 s37 s38 s39 s40- i947 s41x s42- s43 s44 s45 s46 s47x- s48x s49x
v54: s0 s1 s2 s3 s4 s5 s6 s7 s8 s9 s10 s11 s12 s13 s14 s15 s16 s17 s18- s19 s20 s21 s22x s23x s24x s25x s26 s27 s28 s29 s30 s31 s32 s33 s34 s35 s36 s37 s38 s39 s40 s41x s42- s43 s44 s45 s46 s47- s48 s49
v55: s0 s1 s2 s3 s4 s5 s6 s3 s4 s5 s9x- s8- s7- s6- s10 s11x s12 s13x s14 s15 s16 s17 s18- s19 s20 s21 s22x s23x s24x s25x s29x s30 s31 s32 s33 s34x s35x s36x s37 s38 s39 i629 s40 i947 s41x s42- s43 s44 s45 s46 s47x- s48x s49x
v56: s0 s1 s2 s3 s4 s5 s6 s3 s4 s5 s6 s7 s8 s9 s10 s11x s12 s13x s14 s15 s16 s17 s18- s19 s20 s21 s22x s23x s24x s25x s29x s29x s30 s31 s32 s33 s34 s35 s36 s37 s38 s39 s40 i947 s41x s42- s43 s44 s45 s46 s47x- s48x s49x
v57: s0 s1 s2 s3 s4 s5 s6 s7 s8 s9 s10 s11x s12 s13x s14 s15 s16 s17 s18- s19 s20 s21 s22x s23x s24x s25x s29x s30 s31 s32 s33 s34 s35 s36 s37 s38 s39 s40 i947 s41x s42x- s43x s44x s45x s46 s47x- s48x s49x
v58: s0 s1 s2 s3 s4 s5 s6 s3 s4 s5 s9- s8- s7- s6- s10 s11x s12 s13x s14 s15 s16 s17 s18- s19 s20 s21 s22x s23x s24x s25x s29x s30 s31 s32 s33 s34 s35 s36 s37 s38 s39 i629 s40 i947 s41x s42- s43 s44 s45 s46 s47x- s48x s49x
v59: s0 s1 s2 s3 s4 s5 s6 s7 s8 s9 s10 s11 s12 s13 s14 s15 s16 s17 s18- s19 s20 s21 s22x s23x s24x s25x s26 s27 s28 s29 s30 s31 s32 s33 s34 s35 s36 s37 s38 s39 s40 s41x s42- s43 s44 s45 s46 s47- s48 s49
v60: s0 s1 s2 s3 s4 s5 s6 s7 s8 s9 s10 s11 i755- s12 s13 s14 s15 s16 s17 s18- s19 s20 s21 s22x s23x s24x s25x s26 s27 s28 s29 s30x s31x s33 s34 s35 s36 s37 s38 s39 s40 s41x s42- s43 s44x s45 s46 s47- s48 s49
v61: s0 s1 s2 s3 i172 s4 s5 s6 s7 s8 s9 s10 s13 s14 s15 s16 s17 s18- s19 s20 s21 s22x s23x s24x s25x s26x s27x s28x s29x s30 s31 s32 s33 s34 s35 s36 s37 s38 s39 s40 i947 s41x s42- s43 s44 s45 s46 s47- s48 s49
v62: s0 s1 s2 s3 i172 s4 i292- s5 s6 s7 s8 s9 s10 s13 s14 s16- s15- s17 s18- s19 s20 s21 s22x s23x s24x s25x s26 s27 s28 s29x s30 s31 s32 s33 s34 s35 s36 s37 s38 s39 s40 i947 s41x s42- s43 s44 s45 s46 s47- s48 s49
v63: s0 s1 s2 s3 s4 s5 s6 s7 s8 s9 s10 s11 s12 s13 s14 s15 s16 s17 s18- s19 s20 s21 s22 s23 s24- s25 s25 s26 s27 s28 s29 s30 s31 i607 s32 s33 s34 s35 s36 s37 s38 s39 s40 s41 i956 s43- s42 s44 s45 s46 s47- s48 s49
v64: s0 s1 s2 s3 s4 s5 s6 s7 s8 s9 s10 s11 s12 s13 s14 s15 s16 s17 s18- s19 s20 s21 s22x s23x s24x s25x s26 s27 s28 s29 s30 s31 s32 s33 s34 s35 s36 s37 s38 s39 s40 s41x s42- s43 s44 s45 s46 s47- s48 s49
v65: s0 s1 s2 s3x s4 s5 s6 s3 s4 s5 s9- s8- s7x- s6x- s10x s11x s12 s13x s14 s15 s16 s17 s18- s19 s20 s21 s22x s23x s24x s25x s29x s30 s31 s32 s33 s34 s35 s36 s37 s38 s39 i629 s40 i947 s41x s42- s43 s44 s45 s46 s47x- s48x s49x
v66: s4 s5 s6 s3 s4 s5 s6 s7 s8 s9 s10 s11x s12 s13x s14 s15 s16 s17 s18- s19 s20 s21 s22x s23x s24x s25x s29x s29x s30 s31 s32 s33 s34 s35 s36 s37 s38 s39 s40 i947 s41x s42- s43 s44 s45 s46 s47x- s48x s49x
v67: s0 s1 s2 s3 s4 s5 s6 s7 s8 s9 s10 s11x s12 s13x s14 s15 s16 s17 s18- s19 s20 s21 s22x s23x s24x s25x s29x s30 s31 s32 s33 s34 s35 s36 s37 s38 s39 s40 s43x s44x s45x s46 s47x- s48x s49x
v68: s0 s1 s2 s3 s4 s5 s6 s7 s8 s9 s10 s11x s12 s13x s14 s15 s16 s17 s18- s19 s20 s21 s22x s23x s24x s25x s29x s30 s31 s32 s33 s34 s35 s36 s37 s38 s39 s40 i947 s41x s42x- s43x s44x s45x s46 s47x- s48x s49x
v69: s0 s1 s2 s3 s4 s5 s6 s8 s9 s10 s11 s12 s13xx s14x s15 s16 s17 s18- s19 s21 s22x s23x s30 s31 i332 s32 s33 s34 s35 s36 s37 s38 s39 s40 i947 s41x s42- s43 s44 s45 s46 s47x- s48x s49x
v70: s0 s1 s2 s3 s4 s5 s6 s3 s4 s5 s6 s7 s8 s9 s10 s11x s12 s13x s14 s15 s16 s17 s18- s19 s20 s21 s22x s23x s24x s25x s29x s29x s30 s31 s32 s33 s34 s35 s36 s37 s38 s39 s40 i947 s41x s42- s43 s44 s45 s46 s47x- s48x s49x
v71: s0 s1 s2 s3 s4 s5 s6 s7 s8 s9 s10 s11 s12 s13 s14 s15 s16 s17 s18- s19 s20 s21 s22 s23 s24 s25 s26 s27 s28 s29 s30 s31 i607 s32 s33 s34 s35 s36 s37 s38 s39 s40 s41 s43- s42 s44 s45 s46 s47- s48 s49
v72: s0 s1 s2 s3 s4 s5 s6 s7 s8 s9 s10 s11 s12 s13 s14 s15 s16 s17 s18- s19 s20 s21 s22x s23x s24x s25x s27- s26- s28 s29 s30 s31 s32 s33 s34 s35 s36 s37 s38 s39 s40 s41x s42- s43 s44 s45 s46 s47- s48 s49
v73: s0 s1 s2 s3 s4 s5 s6 s3 s4 s5 s6 s7 s8 s9 s10 s11x s12 s13x s14 s15 s16 s17 s18- s19 s20 s21 s22x s23x s24x s25x s29x s29x s30 s31 s32 s33 s34 s35 s36 s37 s38 s39 s40 i947 s41x s42- s43 s44 s46 s47x- s48x s49x
v74: s0 s1 s2 s3 s4 s5 s6 s7 s8 s9 s10 s11 s12 s13 i954- s14 s15 s16 s17 s18- s19 s20 s21 s22x s23x s24x s25x s26 s27 s28 s29 s30x s31x s33 s34 s35 s36 s37 s35 s36 s37 s38 s39 s40 s41x s42- s43 s44x s45 s46 s47- s48 s49
v75: s0 s1 s2 s3 s4 s5 s6 s7 s8 s9 s10 s11 s12 s13 s14 s15 s16 s17 s18- s19 s20 s21 s22 s23 s24 s25 s26 s27 s28 s29 s30 s31 s32 s33 s34 s35 s36 s37 s38 s39 s40 s41 s42- s43 s44 s45 s46 s47- s48 s49
v76: s0 s1 s2 s3 s4 s5 s6 s7 s8 s9 s10 s11 s12 s13 s14 s15 s16 s17 s18- s19 s20 s21 s22x s23x s24x s25x s26 s27 s28 s29 s30 s31 s32 s33 s34 s35 s36 s37 s38 s39 s40 s41x s42- s43 s44x s45x s46 s47- s48 s49
v77: s0 s1 s2 s3 s4 s5 s6 s7 s8 s9 s10 s11 s12 s13 s14 s15 s16 s17 s18- s19 s20 s21 s22x s23x s24x s25x s26 s27 s28 s29 s30x s31x s33 s34 s35 s36 s37 s38 s39 s40 s41x s42- s43 s44 s45 s46 s47- s48 s49
v78: s0 s1 s2 s3 i172 s4 i292- s5 s6 s7 s8 s9 s10 s13 s14 s16- s15- s17 s18- s19 s20 s21 s22x s23x s24x s25x s26 s27 s28 s29x s30 s31 s32 s33 s34 s35 s36 s37 s38 s39 s40 i947 s41x s42- s43 s44 s45 s46 s47- s48 s49
v79: s0 s1 s2 s3 s4 s5 s6 s3 s4 s5 s6 s7 s8 s9 s10 s11x s12 s13x s14 s15 s16 s17 s18- s19 s20 s21 s22x s23x s24x s25x s29x s30 s31 s32 s33 s34 s35 s36 s37 s38 s39 s40 i947 s41x s42- s43 s44 s45 s46 s47x- s48x s49x
v80: s0 s1 s2 s5 s6 s3 s4 s5 s9- s8- s7- s6- s10 s11x s12 s13x s14 s15 s16 s17 s18- s19 s20 s21 s22x s23x s24x s25x s29x s30 s31 s32 s33 s34 s35 s36 s37 s38 s39 i629 s40 i947 s41x s42- s43 s44 s45 s46 s47x- s48x s49x
v81: s0 s1 s2 s3 s4 s5 s6 s7 s8 s9 s10 s11 s12 s13x s14 s15 s16 s17 s18- s19 s20 s21 s22x s23x s24x s25x s29x s30 s31 s32 s33 s34 s35 s36 s37 s38 s39 s40 i947 s41x s42- s43 s44 s45 s46 s47x- s48x s49x
v82: s0 s0 s1 s2 s3 s4x s5x i679x s6x s7 s8x s9x s10x s11x s12 s13 s14 s15 s16 s17 s18- s19 s20 s21 s22x s23x s24x s25x s26 s27 s28 s29 s30 s31 s32 s33 s34 s35 s36 s37 s38 s37 s38 s39 s40 s45 s46 s47- s48 s49
v83: s0 s1 s2 s3 s4 s5 s6 s7 s8 s9 s10 s11 s12 s13x s14 s15 s16 s17 s18- s23x s24x s25x s29x s30 s31 s32 s33 s34 s35 s36 s37 s38 s39 s40 i947 s41x s42- s43 s44 s45 s46 s49x- s48x- s47x
v84: s0 s1 s2 s3 s4 s5 s6 s7 s8 s9 s10 s11 s12 s13 s14 s15 s16 s17 s18- s19 s20 s21 s22x s19 s20 s21 s22x s23x s24x s25x s27- s26- s28 s29 s30 s31 s32 s33 s34 s35 s36 s37 s38 s39 s40 s41x s42- s43 s44 s45 s46 s47- s48
v85: s0 s1 s2 s3 s4 s5 s6 s3 s4 s5 s6 s7 s8 s9 s10 s11x s12 s13x s14 s15 s16 s17 s18- s19 s20 s21 s22x s23x s24x s25x s29x s30 s31 s32 s33 s34 s35 s36 s37 s38 s39 s40 i947 s41x s42- s43 s44 s45 s46 s47x- s48x s49x
v86: s0 s1 s2 s3 s4 s5 s6 s7 s8 s9 s10 s11 s12 s13 s14 s15 s16 s17 s18- s19 s20 s21 s22x s23x s24x s25x s26 s27 s28 s29x s30 s31 s32 s33 s34 s35 s36 s37 s38 s39 s40 i947 s41x s42- s43 s44 s45 s48 s49
v87: s0 s1 s2 s3 s4 s5 s6 s7 s8 s9 s10 s11x s12 s13x s14 s15 s16 s17 s18- s19 s20 s21 s22x s23x s24x s25x s29x s30 s31 s32 s33 s34 s35 s36 s37 s38 s39 s40 i947 s41x s42- s43 s44 s45 s46 s47x- s48x s49x
v88: s0 s1 s2 s3 s4 s5 s6 s7 s8 s9 s10 s11 s12 s17 s18- s19 s20 s21 s22x s23x s24x s25x s26 s27 s28 s29 s30x s31x s33 s34 s35 s36 s37 s38 s39 s40 s41x s42- s43 s44 s45 s46 s47- s48 s49
v89: s0 s1 s2 s3 s4 s5 s6 s7 s8 s9 s10 s11 s12 s13x s14 s15 s16 s17 s18- s19 s20 s21 s22x s23x s24x s25x s29x s30 s31 s32 s33 s34 s35 s36 s37 s38 s39 s40 i947 s41x s42- s43 s44 s45 s46 s47- s48 s49
v90: s0 s1 s2 s3 s4 s5 s6 s7 s8 s9 s10 s11 s12 s13 s14 s15 s16 s17 s18- s19 s20 s21 s22x s23x s24x s25x s26 s27 s28 s29 s30x s31x s33 s34 s35 s36 s37 s38 s39 s40 s41x s42- s43 s44x s45 s46 s47- s48 s49
v91: s0 s1 s2 s5 s6 s3 s4 s5 s9- s8- s7- s6- s10 s11x s12 s13x s14 s15 s16 s17 s18- s19 s20 s21 s22x s23x s24x s25x s29x s30 s31 s32 s33 s34 s35 s36 s37 s38 s39 i629 s40 i947 s41x s42- s43 s45 s46 s47x- s48x s49x
v92: s0 s1 s2 s3 i172 s4 s7- s6- s5- s8 s9 s10 s13 s14 s15 s16 s17 s18- s19 s20 s21 s22x s23x s24x s25x s26 s27 s28 s29x s30 i425 s31 s32 s33 s34 s35 s36 s37 s38 s39 s40 i947 s41x s42- s43 s44 s45 s46 s47- s48 s49
v93: s0 s1 s2 s3 s4 s5 s6 s8 s9 s10 s11 s12 s13xx s14x s15 s16 s17 s18- s19 s21 s22x s23x s30 s31 i332 s32 s33 s34 s35 s36 s37 s38 s39 s40 i947 s41x s42- s43 s44 s45 s46 s47x- s48x s49x
v94: s0 s1 s2 s3 s4 s5 s6 s3 s4 s5 s9x- s8- s7- s6- s10 s11x s12 s13x s14 s15 s16 s17 s18- s19 s20 s21 s22x s23x s24x s25x s29x s30 s31 s32 s33 s34x s35x s36x s37 s38 s39 i629 s40 i947 s41x s42- s43 s44 s45 s46 s47x- s48x s49x
v95: s0 s1 s2 s5 s3 s4 s5 s9- s8- s7- s6- s10 s11x s12 s13x s14 s15 s16 s17 s18- s19 s20 s21 s22x s23x s24x s25x s29x s30 s31 s32 s33 s34 s35 s36 s37 s38 s39 i629 s40 i947 s41x s42- s43 s45 s46 s47x- s48x s49x
v96: s0 s0 s1 s2 i61- s3 s4x s5x i679x s6x s7 s8x s9x i469 s10x s11x s12 s13 s14 s15 s16 s17 s18- s19 s20 s21 s22x s23x s24x s25x s26 s27 s28 s29 s30 s31 s32 s33 s34 s35 s36 s37 s38 s37 s38 s39 s40 s45 s46 s47- s48 s49
v97: s0 s1 s2 s3 s4 s5 s6 s7 s8 s9 s10 s11 s12 s13x s14 s15 s16 s17 s18- s19 s20 s21 s22x s23x s24x s25x s29x s30 s31 s32 s33 s34 s35 s36 s37 s38 s39 s40 i947 s41x s42- s43 s44 s45 s46 s47- s48 s49
v98: s4 s5 s6 s3 s4 s5 s6 s7 s8 s9 s10 s11x s12 s13x s14 s15 s16 s17 s18- s19 s20 s21 s22x s23x s24x s25x s29x s29x s30 s31 s32 s33 s34 s35 s36 s37 s38 s39 s40 i947 s41x s42- s43 s44 s45 s46 s47x- s48x s49x
v99: s0 s1 s2 s3x s4 s5 s6 s3 s4 s5 s9- s8- s7x- s6x- s10x s11x s12 s17 s18- s19 s20 s21 s22x s23x s24x s25x s29x s30 s31 s32 s33 s34 s35 s36 s37 s38 s39 i629x s40 i947 s41x s42- s43 s44 s45 s46 s47x- s48x s49x
