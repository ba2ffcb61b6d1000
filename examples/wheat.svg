<svg xmlns="http://www.w3.org/2000/svg" width="2426" height="584" viewBox="0 0 2426 584" font-family="Helvetica, Arial, sans-serif" font-size="12" fill="#222b36">
<rect width="2426" height="584" fill="#fff"/>
<g transform="translate(24 24)">
<text y="16" font-size="18" font-weight="bold">Twelve wheat varieties</text>
<text y="35" fill="#47566b">12 varieties on 9 strands, through 14 segments</text>
</g>
<g transform="translate(24 86)">
<g class="map" transform="translate(0 109)" font-weight="bold">
<g class="strand" fill="#1f6fb8">
<title>Juniper: tel Rht1 Ppd Vrn1 Glu Lr34 Sr2 Cbf Cbf Psy- Gpc cen</title>
<path d="M147 7 H1512 A24 24 0 0 0 1536 -17 V-67 A24 24 0 0 0 1512 -91 H1454 A24 24 0 0 0 1430 -67 V-45 A24 24 0 0 0 1454 -21 H1612 C1654 -21 1665 7 1707 7 H1866 C1913 7 1925 21 1972 21 H2044 C2091 21 2103 7 2150 7 H2231" fill="none" stroke="#fff" stroke-width="12"/>
<path class="line" d="M147 7 H1512 A24 24 0 0 0 1536 -17 V-67 A24 24 0 0 0 1512 -91 H1454 A24 24 0 0 0 1430 -67 V-45 A24 24 0 0 0 1454 -21 H1612 C1654 -21 1665 7 1707 7 H1866 C1913 7 1925 21 1972 21 H2044 C2091 21 2103 7 2150 7 H2231" fill="none" stroke="#1f6fb8" stroke-width="8"/>
<path d="M1512 7 A24 24 0 0 0 1536 -17 V-67 A24 24 0 0 0 1512 -91" fill="none" stroke="#fff" stroke-width="12"/>
<path d="M1511 7 H1512 A24 24 0 0 0 1536 -17 V-67 A24 24 0 0 0 1512 -91 h-1" fill="none" stroke="#1f6fb8" stroke-width="8"/>
<path d="M1454 -91 A24 24 0 0 0 1430 -67 V-45 A24 24 0 0 0 1454 -21" fill="none" stroke="#fff" stroke-width="12"/>
<path d="M1455 -91 H1454 A24 24 0 0 0 1430 -67 V-45 A24 24 0 0 0 1454 -21 h1" fill="none" stroke="#1f6fb8" stroke-width="8"/>
<path d="M1612 -21 C1654 -21 1665 7 1707 7" fill="none" stroke="#fff" stroke-width="12"/>
<path d="M1611 -21 H1612 C1654 -21 1665 7 1707 7 h1" fill="none" stroke="#1f6fb8" stroke-width="8"/>
<path d="M1866 7 C1913 7 1925 21 1972 21" fill="none" stroke="#fff" stroke-width="12"/>
<path d="M1865 7 H1866 C1913 7 1925 21 1972 21 h1" fill="none" stroke="#1f6fb8" stroke-width="8"/>
<path d="M2044 21 C2091 21 2103 7 2150 7" fill="none" stroke="#fff" stroke-width="12"/>
<path d="M2043 21 H2044 C2091 21 2103 7 2150 7 h1" fill="none" stroke="#1f6fb8" stroke-width="8"/>
<path d="M178 4 l4 3 l-4 3 M318 4 l4 3 l-4 3 M580 4 l4 3 l-4 3 M675 4 l4 3 l-4 3 M769 4 l4 3 l-4 3 M1080 4 l4 3 l-4 3 M1178 4 l4 3 l-4 3 M1481 4 l4 3 l-4 3 M1485 -94 l-4 3 l4 3 M1481 -24 l4 3 l-4 3 M1761 4 l4 3 l-4 3 M2006 18 l4 3 l-4 3 M2194 4 l4 3 l-4 3" fill="none" stroke="#fff" stroke-width="1.5"/>
<rect class="start" x="141" y="1" width="12" height="12" rx="6"/>
<path class="end" d="M2230 0 v14 l12 -7 z"/>
<text x="133" y="11" text-anchor="end">Juniper</text><text x="2245" y="11" text-anchor="start">Juniper</text>
</g>
<g class="strand" fill="#e06c00">
<title>Kestrel: tel Rht1 Ppd Vrn1 Glu Lr34 Sr2 Cbf Cbf Cbf Psy- Gpc cen</title>
<path d="M147 21 H1514 A36 36 0 0 0 1550 -15 V-69 A36 36 0 0 0 1514 -105 H1452 A36 36 0 0 0 1416 -69 V-43 A36 36 0 0 0 1452 -7 H1512 A10 10 0 0 0 1522 -17 V-67 A10 10 0 0 0 1512 -77 H1454 A10 10 0 0 0 1444 -67 V-45 A10 10 0 0 0 1454 -35 H1612 C1654 -35 1665 21 1707 21 H1861 C1908 21 1920 35 1967 35 H2049 C2096 35 2108 21 2155 21 H2231" fill="none" stroke="#fff" stroke-width="12"/>
<path class="line" d="M147 21 H1514 A36 36 0 0 0 1550 -15 V-69 A36 36 0 0 0 1514 -105 H1452 A36 36 0 0 0 1416 -69 V-43 A36 36 0 0 0 1452 -7 H1512 A10 10 0 0 0 1522 -17 V-67 A10 10 0 0 0 1512 -77 H1454 A10 10 0 0 0 1444 -67 V-45 A10 10 0 0 0 1454 -35 H1612 C1654 -35 1665 21 1707 21 H1861 C1908 21 1920 35 1967 35 H2049 C2096 35 2108 21 2155 21 H2231" fill="none" stroke="#e06c00" stroke-width="8"/>
<path d="M1514 21 A36 36 0 0 0 1550 -15 V-69 A36 36 0 0 0 1514 -105" fill="none" stroke="#fff" stroke-width="12"/>
<path d="M1513 21 H1514 A36 36 0 0 0 1550 -15 V-69 A36 36 0 0 0 1514 -105 h-1" fill="none" stroke="#e06c00" stroke-width="8"/>
<path d="M1452 -105 A36 36 0 0 0 1416 -69 V-43 A36 36 0 0 0 1452 -7" fill="none" stroke="#fff" stroke-width="12"/>
<path d="M1453 -105 H1452 A36 36 0 0 0 1416 -69 V-43 A36 36 0 0 0 1452 -7 h1" fill="none" stroke="#e06c00" stroke-width="8"/>
<path d="M1512 -7 A10 10 0 0 0 1522 -17 V-67 A10 10 0 0 0 1512 -77" fill="none" stroke="#fff" stroke-width="12"/>
<path d="M1511 -7 H1512 A10 10 0 0 0 1522 -17 V-67 A10 10 0 0 0 1512 -77 h-1" fill="none" stroke="#e06c00" stroke-width="8"/>
<path d="M1454 -77 A10 10 0 0 0 1444 -67 V-45 A10 10 0 0 0 1454 -35" fill="none" stroke="#fff" stroke-width="12"/>
<path d="M1455 -77 H1454 A10 10 0 0 0 1444 -67 V-45 A10 10 0 0 0 1454 -35 h1" fill="none" stroke="#e06c00" stroke-width="8"/>
<path d="M1612 -35 C1654 -35 1665 21 1707 21" fill="none" stroke="#fff" stroke-width="12"/>
<path d="M1611 -35 H1612 C1654 -35 1665 21 1707 21 h1" fill="none" stroke="#e06c00" stroke-width="8"/>
<path d="M1861 21 C1908 21 1920 35 1967 35" fill="none" stroke="#fff" stroke-width="12"/>
<path d="M1860 21 H1861 C1908 21 1920 35 1967 35 h1" fill="none" stroke="#e06c00" stroke-width="8"/>
<path d="M2049 35 C2096 35 2108 21 2155 21" fill="none" stroke="#fff" stroke-width="12"/>
<path d="M2048 35 H2049 C2096 35 2108 21 2155 21 h1" fill="none" stroke="#e06c00" stroke-width="8"/>
<path d="M178 18 l4 3 l-4 3 M318 18 l4 3 l-4 3 M580 18 l4 3 l-4 3 M675 18 l4 3 l-4 3 M769 18 l4 3 l-4 3 M1080 18 l4 3 l-4 3 M1178 18 l4 3 l-4 3 M1481 18 l4 3 l-4 3 M1485 -108 l-4 3 l4 3 M1481 -10 l4 3 l-4 3 M1485 -80 l-4 3 l4 3 M1481 -38 l4 3 l-4 3 M1761 18 l4 3 l-4 3 M2006 32 l4 3 l-4 3 M2194 18 l4 3 l-4 3" fill="none" stroke="#fff" stroke-width="1.5"/>
<rect class="start" x="141" y="15" width="12" height="12" rx="6"/>
<path class="end" d="M2230 14 v14 l12 -7 z"/>
<text x="133" y="25" text-anchor="end">Kestrel</text><text x="2245" y="25" text-anchor="start">Kestrel</text>
</g>
<g class="strand" fill="#1e9468">
<title>Alder, Birch, Cedar: tel Rht1 Ppd Vrn1 Glu Lr34 Sr2 Cbf Psy- Gpc cen</title>
<path d="M147 39 H1855 C1902 39 1914 53 1961 53 H2055 C2102 53 2114 39 2161 39 H2231" fill="none" stroke="#fff" stroke-width="20"/>
<path class="line" d="M147 39 H1855 C1902 39 1914 53 1961 53 H2055 C2102 53 2114 39 2161 39 H2231" fill="none" stroke="#1e9468" stroke-width="16"/>
<path d="M178 36 l4 3 l-4 3 M318 36 l4 3 l-4 3 M580 36 l4 3 l-4 3 M675 36 l4 3 l-4 3 M769 36 l4 3 l-4 3 M1080 36 l4 3 l-4 3 M1178 36 l4 3 l-4 3 M1481 36 l4 3 l-4 3 M1761 36 l4 3 l-4 3 M2006 50 l4 3 l-4 3 M2194 36 l4 3 l-4 3" fill="none" stroke="#fff" stroke-width="1.5"/>
<rect class="start" x="141" y="29" width="12" height="20" rx="6"/>
<path class="end" d="M2230 28 v22 l12 -11 z"/>
<text x="133" y="43" text-anchor="end">Alder, Birch, Cedar</text><text x="2245" y="43" text-anchor="start">Alder, Birch, Cedar</text>
</g>
<g class="strand" fill="#c9303e">
<title>Ibis: tel Rht1 Ppd Vrn1 Glu Cbf Psy- cen</title>
<path d="M147 57 H854 C915 57 929 -53 990 -53 H1264 C1325 -53 1339 57 1400 57 H1820 C1867 57 1879 -21 1926 -21 H2054 C2101 -21 2113 57 2160 57 H2231" fill="none" stroke="#fff" stroke-width="12"/>
<path class="line" d="M147 57 H854 C915 57 929 -53 990 -53 H1264 C1325 -53 1339 57 1400 57 H1820 C1867 57 1879 -21 1926 -21 H2054 C2101 -21 2113 57 2160 57 H2231" fill="none" stroke="#c9303e" stroke-width="8"/>
<path d="M178 54 l4 3 l-4 3 M318 54 l4 3 l-4 3 M580 54 l4 3 l-4 3 M675 54 l4 3 l-4 3 M769 54 l4 3 l-4 3 M1129 -56 l4 3 l-4 3 M1481 54 l4 3 l-4 3 M1761 54 l4 3 l-4 3 M2006 -24 l4 3 l-4 3 M2194 54 l4 3 l-4 3" fill="none" stroke="#fff" stroke-width="1.5"/>
<rect class="start" x="141" y="51" width="12" height="12" rx="6"/>
<path class="end" d="M2230 50 v14 l12 -7 z"/>
<text x="133" y="61" text-anchor="end">Ibis</text><text x="2245" y="61" text-anchor="start">Ibis</text>
</g>
<g class="strand" fill="#7b52b5">
<title>Garnet, Harvest: tel Rht1 Ppd Vrn1 Glu Cbf Psy- Gpc cen</title>
<path d="M147 73 H860 C921 73 935 -37 996 -37 H1257 C1318 -37 1332 73 1393 73 H2231" fill="none" stroke="#fff" stroke-width="16"/>
<path class="line" d="M147 73 H860 C921 73 935 -37 996 -37 H1257 C1318 -37 1332 73 1393 73 H2231" fill="none" stroke="#7b52b5" stroke-width="12"/>
<path d="M178 70 l4 3 l-4 3 M318 70 l4 3 l-4 3 M580 70 l4 3 l-4 3 M675 70 l4 3 l-4 3 M769 70 l4 3 l-4 3 M1129 -40 l4 3 l-4 3 M1481 70 l4 3 l-4 3 M1761 70 l4 3 l-4 3 M2006 70 l4 3 l-4 3 M2194 70 l4 3 l-4 3" fill="none" stroke="#fff" stroke-width="1.5"/>
<rect class="start" x="141" y="65" width="12" height="16" rx="6"/>
<path class="end" d="M2230 64 v18 l12 -9 z"/>
<text x="133" y="77" text-anchor="end">Garnet, Harvest</text><text x="2245" y="77" text-anchor="start">Garnet, Harvest</text>
</g>
<g class="strand" fill="#a38400">
<title>Larkspur: tel Rht1 Ppd Vrn1 Glu Yr9 Sr31 Cbf Psy- Gpc cen</title>
<path d="M147 89 H862 C923 89 937 139 998 139 H1264 C1325 139 1339 89 1400 89 H2231" fill="none" stroke="#fff" stroke-width="12"/>
<path class="line" d="M147 89 H862 C923 89 937 139 998 139 H1264 C1325 139 1339 89 1400 89 H2231" fill="none" stroke="#a38400" stroke-width="8"/>
<path d="M178 86 l4 3 l-4 3 M318 86 l4 3 l-4 3 M580 86 l4 3 l-4 3 M675 86 l4 3 l-4 3 M769 86 l4 3 l-4 3 M1080 136 l4 3 l-4 3 M1178 136 l4 3 l-4 3 M1481 86 l4 3 l-4 3 M1761 86 l4 3 l-4 3 M2006 86 l4 3 l-4 3 M2194 86 l4 3 l-4 3" fill="none" stroke="#fff" stroke-width="1.5"/>
<rect class="start" x="141" y="83" width="12" height="12" rx="6"/>
<path class="end" d="M2230 82 v14 l12 -7 z"/>
<text x="133" y="93" text-anchor="end">Larkspur</text><text x="2245" y="93" text-anchor="start">Larkspur</text>
</g>
<g class="strand" fill="#d1549c">
<title>Dune: tel Rht1 Glu- Vrn1- Ppd- Lr34 Sr2 Cbf Psy- Gpc cen</title>
<path d="M147 103 H378 C432 103 444 199 498 199 H800 A10 10 0 0 0 810 189 V141 A10 10 0 0 0 800 131 H552 A10 10 0 0 0 542 141 V147 A10 10 0 0 0 552 157 H896 C957 157 971 57 1032 57 H1232 C1293 57 1307 103 1368 103 H2231" fill="none" stroke="#fff" stroke-width="12"/>
<path class="line" d="M147 103 H378 C432 103 444 199 498 199 H800 A10 10 0 0 0 810 189 V141 A10 10 0 0 0 800 131 H552 A10 10 0 0 0 542 141 V147 A10 10 0 0 0 552 157 H896 C957 157 971 57 1032 57 H1232 C1293 57 1307 103 1368 103 H2231" fill="none" stroke="#d1549c" stroke-width="8"/>
<path d="M378 103 C432 103 444 199 498 199" fill="none" stroke="#fff" stroke-width="12"/>
<path d="M377 103 H378 C432 103 444 199 498 199 h1" fill="none" stroke="#d1549c" stroke-width="8"/>
<path d="M800 199 A10 10 0 0 0 810 189 V141 A10 10 0 0 0 800 131" fill="none" stroke="#fff" stroke-width="12"/>
<path d="M799 199 H800 A10 10 0 0 0 810 189 V141 A10 10 0 0 0 800 131 h-1" fill="none" stroke="#d1549c" stroke-width="8"/>
<path d="M552 131 A10 10 0 0 0 542 141 V147 A10 10 0 0 0 552 157" fill="none" stroke="#fff" stroke-width="12"/>
<path d="M553 131 H552 A10 10 0 0 0 542 141 V147 A10 10 0 0 0 552 157 h1" fill="none" stroke="#d1549c" stroke-width="8"/>
<path d="M896 157 C957 157 971 57 1032 57" fill="none" stroke="#fff" stroke-width="12"/>
<path d="M895 157 H896 C957 157 971 57 1032 57 h1" fill="none" stroke="#d1549c" stroke-width="8"/>
<path d="M1232 57 C1293 57 1307 103 1368 103" fill="none" stroke="#fff" stroke-width="12"/>
<path d="M1231 57 H1232 C1293 57 1307 103 1368 103 h1" fill="none" stroke="#d1549c" stroke-width="8"/>
<path d="M178 100 l4 3 l-4 3 M318 100 l4 3 l-4 3 M674 196 l4 3 l-4 3 M766 128 l-4 3 l4 3 M773 128 l-4 3 l4 3 M780 128 l-4 3 l4 3 M672 128 l-4 3 l4 3 M679 128 l-4 3 l4 3 M686 128 l-4 3 l4 3 M577 128 l-4 3 l4 3 M584 128 l-4 3 l4 3 M591 128 l-4 3 l4 3 M674 154 l4 3 l-4 3 M1080 54 l4 3 l-4 3 M1178 54 l4 3 l-4 3 M1481 100 l4 3 l-4 3 M1761 100 l4 3 l-4 3 M2006 100 l4 3 l-4 3 M2194 100 l4 3 l-4 3" fill="none" stroke="#fff" stroke-width="1.5"/>
<rect class="start" x="141" y="97" width="12" height="12" rx="6"/>
<path class="end" d="M2230 96 v14 l12 -7 z"/>
<text x="133" y="107" text-anchor="end">Dune</text><text x="2245" y="107" text-anchor="start">Dune</text>
</g>
<g class="strand" fill="#0f98ae">
<title>Ember: tel Rht2 Glu- Vrn1- Ppd- Lr34 Sr2 Cbf Psy- Gpc cen</title>
<path d="M147 117 H217 C245 117 253 157 281 157 H364 C418 157 430 213 484 213 H800 A24 24 0 0 0 824 189 V141 A24 24 0 0 0 800 117 H552 A24 24 0 0 0 528 141 V147 A24 24 0 0 0 552 171 H902 C963 171 977 71 1038 71 H1227 C1288 71 1302 117 1363 117 H2231" fill="none" stroke="#fff" stroke-width="12"/>
<path class="line" d="M147 117 H217 C245 117 253 157 281 157 H364 C418 157 430 213 484 213 H800 A24 24 0 0 0 824 189 V141 A24 24 0 0 0 800 117 H552 A24 24 0 0 0 528 141 V147 A24 24 0 0 0 552 171 H902 C963 171 977 71 1038 71 H1227 C1288 71 1302 117 1363 117 H2231" fill="none" stroke="#0f98ae" stroke-width="8"/>
<path d="M217 117 C245 117 253 157 281 157" fill="none" stroke="#fff" stroke-width="12"/>
<path d="M216 117 H217 C245 117 253 157 281 157 h1" fill="none" stroke="#0f98ae" stroke-width="8"/>
<path d="M364 157 C418 157 430 213 484 213" fill="none" stroke="#fff" stroke-width="12"/>
<path d="M363 157 H364 C418 157 430 213 484 213 h1" fill="none" stroke="#0f98ae" stroke-width="8"/>
<path d="M800 213 A24 24 0 0 0 824 189 V141 A24 24 0 0 0 800 117" fill="none" stroke="#fff" stroke-width="12"/>
<path d="M799 213 H800 A24 24 0 0 0 824 189 V141 A24 24 0 0 0 800 117 h-1" fill="none" stroke="#0f98ae" stroke-width="8"/>
<path d="M552 117 A24 24 0 0 0 528 141 V147 A24 24 0 0 0 552 171" fill="none" stroke="#fff" stroke-width="12"/>
<path d="M553 117 H552 A24 24 0 0 0 528 141 V147 A24 24 0 0 0 552 171 h1" fill="none" stroke="#0f98ae" stroke-width="8"/>
<path d="M902 171 C963 171 977 71 1038 71" fill="none" stroke="#fff" stroke-width="12"/>
<path d="M901 171 H902 C963 171 977 71 1038 71 h1" fill="none" stroke="#0f98ae" stroke-width="8"/>
<path d="M1227 71 C1288 71 1302 117 1363 117" fill="none" stroke="#fff" stroke-width="12"/>
<path d="M1226 71 H1227 C1288 71 1302 117 1363 117 h1" fill="none" stroke="#0f98ae" stroke-width="8"/>
<path d="M178 114 l4 3 l-4 3 M318 154 l4 3 l-4 3 M674 210 l4 3 l-4 3 M766 114 l-4 3 l4 3 M773 114 l-4 3 l4 3 M780 114 l-4 3 l4 3 M672 114 l-4 3 l4 3 M679 114 l-4 3 l4 3 M686 114 l-4 3 l4 3 M577 114 l-4 3 l4 3 M584 114 l-4 3 l4 3 M591 114 l-4 3 l4 3 M674 168 l4 3 l-4 3 M1080 68 l4 3 l-4 3 M1178 68 l4 3 l-4 3 M1481 114 l4 3 l-4 3 M1761 114 l4 3 l-4 3 M2006 114 l4 3 l-4 3 M2194 114 l4 3 l-4 3" fill="none" stroke="#fff" stroke-width="1.5"/>
<rect class="start" x="141" y="111" width="12" height="12" rx="6"/>
<path class="end" d="M2230 110 v14 l12 -7 z"/>
<text x="133" y="121" text-anchor="end">Ember</text><text x="2245" y="121" text-anchor="start">Ember</text>
</g>
<g class="strand" fill="#8a5636">
<title>Fallow: tel Rht2 Glu- Vrn1- Ppd- Lr34 Sr2 Cbf Psy Gpc cen</title>
<path d="M147 131 H213 C241 131 249 171 277 171 H359 C413 171 425 227 479 227 H802 A36 36 0 0 0 838 191 V139 A36 36 0 0 0 802 103 H550 A36 36 0 0 0 514 139 V149 A36 36 0 0 0 550 185 H907 C968 185 982 85 1043 85 H1221 C1282 85 1296 131 1357 131 H1566 C1608 131 1619 171 1661 171 H1793 A10 10 0 0 0 1803 161 V141 A10 10 0 0 0 1793 131 H1733 A10 10 0 0 0 1723 141 V147 A10 10 0 0 0 1733 157 H1866 C1913 157 1925 131 1972 131 H2231" fill="none" stroke="#fff" stroke-width="12"/>
<path class="line" d="M147 131 H213 C241 131 249 171 277 171 H359 C413 171 425 227 479 227 H802 A36 36 0 0 0 838 191 V139 A36 36 0 0 0 802 103 H550 A36 36 0 0 0 514 139 V149 A36 36 0 0 0 550 185 H907 C968 185 982 85 1043 85 H1221 C1282 85 1296 131 1357 131 H1566 C1608 131 1619 171 1661 171 H1793 A10 10 0 0 0 1803 161 V141 A10 10 0 0 0 1793 131 H1733 A10 10 0 0 0 1723 141 V147 A10 10 0 0 0 1733 157 H1866 C1913 157 1925 131 1972 131 H2231" fill="none" stroke="#8a5636" stroke-width="8"/>
<path d="M213 131 C241 131 249 171 277 171" fill="none" stroke="#fff" stroke-width="12"/>
<path d="M212 131 H213 C241 131 249 171 277 171 h1" fill="none" stroke="#8a5636" stroke-width="8"/>
<path d="M359 171 C413 171 425 227 479 227" fill="none" stroke="#fff" stroke-width="12"/>
<path d="M358 171 H359 C413 171 425 227 479 227 h1" fill="none" stroke="#8a5636" stroke-width="8"/>
<path d="M802 227 A36 36 0 0 0 838 191 V139 A36 36 0 0 0 802 103" fill="none" stroke="#fff" stroke-width="12"/>
<path d="M801 227 H802 A36 36 0 0 0 838 191 V139 A36 36 0 0 0 802 103 h-1" fill="none" stroke="#8a5636" stroke-width="8"/>
<path d="M550 103 A36 36 0 0 0 514 139 V149 A36 36 0 0 0 550 185" fill="none" stroke="#fff" stroke-width="12"/>
<path d="M551 103 H550 A36 36 0 0 0 514 139 V149 A36 36 0 0 0 550 185 h1" fill="none" stroke="#8a5636" stroke-width="8"/>
<path d="M907 185 C968 185 982 85 1043 85" fill="none" stroke="#fff" stroke-width="12"/>
<path d="M906 185 H907 C968 185 982 85 1043 85 h1" fill="none" stroke="#8a5636" stroke-width="8"/>
<path d="M1221 85 C1282 85 1296 131 1357 131" fill="none" stroke="#fff" stroke-width="12"/>
<path d="M1220 85 H1221 C1282 85 1296 131 1357 131 h1" fill="none" stroke="#8a5636" stroke-width="8"/>
<path d="M1566 131 C1608 131 1619 171 1661 171" fill="none" stroke="#fff" stroke-width="12"/>
<path d="M1565 131 H1566 C1608 131 1619 171 1661 171 h1" fill="none" stroke="#8a5636" stroke-width="8"/>
<path d="M1793 171 A10 10 0 0 0 1803 161 V141 A10 10 0 0 0 1793 131" fill="none" stroke="#fff" stroke-width="12"/>
<path d="M1792 171 H1793 A10 10 0 0 0 1803 161 V141 A10 10 0 0 0 1793 131 h-1" fill="none" stroke="#8a5636" stroke-width="8"/>
<path d="M1733 131 A10 10 0 0 0 1723 141 V147 A10 10 0 0 0 1733 157" fill="none" stroke="#fff" stroke-width="12"/>
<path d="M1734 131 H1733 A10 10 0 0 0 1723 141 V147 A10 10 0 0 0 1733 157 h1" fill="none" stroke="#8a5636" stroke-width="8"/>
<path d="M1866 157 C1913 157 1925 131 1972 131" fill="none" stroke="#fff" stroke-width="12"/>
<path d="M1865 157 H1866 C1913 157 1925 131 1972 131 h1" fill="none" stroke="#8a5636" stroke-width="8"/>
<path d="M178 128 l4 3 l-4 3 M318 168 l4 3 l-4 3 M674 224 l4 3 l-4 3 M766 100 l-4 3 l4 3 M773 100 l-4 3 l4 3 M780 100 l-4 3 l4 3 M672 100 l-4 3 l4 3 M679 100 l-4 3 l4 3 M686 100 l-4 3 l4 3 M577 100 l-4 3 l4 3 M584 100 l-4 3 l4 3 M591 100 l-4 3 l4 3 M674 182 l4 3 l-4 3 M1080 82 l4 3 l-4 3 M1178 82 l4 3 l-4 3 M1481 128 l4 3 l-4 3 M1761 168 l4 3 l-4 3 M1758 128 l-4 3 l4 3 M1765 128 l-4 3 l4 3 M1772 128 l-4 3 l4 3 M1761 154 l4 3 l-4 3 M2006 128 l4 3 l-4 3 M2194 128 l4 3 l-4 3" fill="none" stroke="#fff" stroke-width="1.5"/>
<rect class="start" x="141" y="125" width="12" height="12" rx="6"/>
<path class="end" d="M2230 124 v14 l12 -7 z"/>
<text x="133" y="135" text-anchor="end">Fallow</text><text x="2245" y="135" text-anchor="start">Fallow</text>
</g>
<g class="segment">
<rect x="155" y="-20" width="50" height="162" rx="6" fill="#47566b" fill-opacity="0.1" stroke="#47566b" stroke-width="1.25" stroke-dasharray="none" pointer-events="none"/>
<path class="forward" d="M190 -13 v9 l8 -4.5 z" fill="#47566b"/>
<text x="163" y="-4">tel</text>
</g>
<g class="segment">
<rect x="289" y="-20" width="62" height="134" rx="6" fill="#47566b" fill-opacity="0.1" stroke="#47566b" stroke-width="1.25" stroke-dasharray="none" pointer-events="none"/>
<path class="forward" d="M336 -13 v9 l8 -4.5 z" fill="#47566b"/>
<text x="297" y="-4">Rht1</text>
</g>
<g class="segment">
<rect x="554" y="-20" width="56" height="162" rx="6" fill="#47566b" fill-opacity="0.1" stroke="#47566b" stroke-width="1.25" stroke-dasharray="none" pointer-events="none"/>
<path class="forward" d="M595 -13 v9 l8 -4.5 z" fill="#47566b"/>
<text x="562" y="-4">Ppd</text>
</g>
<g class="segment">
<rect x="646" y="-20" width="62" height="162" rx="6" fill="#47566b" fill-opacity="0.1" stroke="#47566b" stroke-width="1.25" stroke-dasharray="none" pointer-events="none"/>
<path class="forward" d="M693 -13 v9 l8 -4.5 z" fill="#47566b"/>
<text x="654" y="-4">Vrn1</text>
</g>
<g class="segment">
<rect x="744" y="-20" width="54" height="162" rx="6" fill="#47566b" fill-opacity="0.1" stroke="#47566b" stroke-width="1.25" stroke-dasharray="none" pointer-events="none"/>
<path class="forward" d="M783 -13 v9 l8 -4.5 z" fill="#47566b"/>
<text x="752" y="-4">Glu</text>
</g>
<g class="segment">
<rect x="1051" y="-20" width="62" height="116" rx="6" fill="#47566b" fill-opacity="0.1" stroke="#47566b" stroke-width="1.25" stroke-dasharray="none" pointer-events="none"/>
<path class="forward" d="M1098 -13 v9 l8 -4.5 z" fill="#47566b"/>
<text x="1059" y="-4">Lr34</text>
</g>
<g class="segment">
<rect x="1149" y="-20" width="62" height="116" rx="6" fill="#47566b" fill-opacity="0.1" stroke="#47566b" stroke-width="1.25" stroke-dasharray="none" pointer-events="none"/>
<path class="forward" d="M1196 -13 v9 l8 -4.5 z" fill="#47566b"/>
<text x="1157" y="-4">Sr2</text>
</g>
<g class="segment">
<rect x="1456" y="-62" width="54" height="204" rx="6" fill="#47566b" fill-opacity="0.1" stroke="#47566b" stroke-width="1.25" stroke-dasharray="none" pointer-events="none"/>
<path class="forward" d="M1495 -55 v9 l8 -4.5 z" fill="#47566b"/>
<text x="1464" y="-46">Cbf</text>
</g>
<g class="segment flipped">
<rect x="1735" y="-20" width="56" height="162" rx="6" fill="#b86e00" fill-opacity="0.1" stroke="#b86e00" stroke-width="1.25" stroke-dasharray="5 3" pointer-events="none"/>
<path class="forward" d="M1750 -13 v9 l-8 -4.5 z" fill="#b86e00"/>
<text x="1755" y="-4">Psy</text>
</g>
<g class="segment">
<rect x="1980" y="-6" width="56" height="148" rx="6" fill="#47566b" fill-opacity="0.1" stroke="#47566b" stroke-width="1.25" stroke-dasharray="none" pointer-events="none"/>
<path class="forward" d="M2021 1 v9 l8 -4.5 z" fill="#47566b"/>
<text x="1988" y="10">Gpc</text>
</g>
<g class="segment">
<rect x="2169" y="-20" width="54" height="162" rx="6" fill="#47566b" fill-opacity="0.1" stroke="#47566b" stroke-width="1.25" stroke-dasharray="none" pointer-events="none"/>
<path class="forward" d="M2208 -13 v9 l8 -4.5 z" fill="#47566b"/>
<text x="2177" y="-4">cen</text>
</g>
<g class="segment">
<rect x="289" y="130" width="62" height="52" rx="6" fill="#47566b" fill-opacity="0.1" stroke="#47566b" stroke-width="1.25" stroke-dasharray="none" pointer-events="none"/>
<path class="forward" d="M336 137 v9 l8 -4.5 z" fill="#47566b"/>
<text x="297" y="146">Rht2</text>
</g>
<g class="segment">
<rect x="1051" y="112" width="62" height="38" rx="6" fill="#47566b" fill-opacity="0.1" stroke="#47566b" stroke-width="1.25" stroke-dasharray="none" pointer-events="none"/>
<path class="forward" d="M1098 119 v9 l8 -4.5 z" fill="#47566b"/>
<text x="1059" y="128">Yr9</text>
</g>
<g class="segment">
<rect x="1149" y="112" width="62" height="38" rx="6" fill="#47566b" fill-opacity="0.1" stroke="#47566b" stroke-width="1.25" stroke-dasharray="none" pointer-events="none"/>
<path class="forward" d="M1196 119 v9 l8 -4.5 z" fill="#47566b"/>
<text x="1157" y="128">Sr31</text>
</g>
</g>
</g>
<g transform="translate(24 450)">
<g transform="translate(0 11)"><path d="M6 0 H36" stroke="#47566b" stroke-width="8"/><circle cx="6" r="6" fill="#47566b"/><path d="M35 -7 v14 l12 -7 z" fill="#47566b"/><text x="58" y="4">A variety runs from its dot to its arrowhead, and has only the boxes that it enters.</text></g>
<g transform="translate(0 33)"><path d="M0 0 H46" stroke="#47566b" stroke-width="14"/><text x="58" y="4">A thick strand is several varieties whose whole lists match.</text></g>
<g transform="translate(0 55)"><rect y="-8" width="46" height="16" rx="4" fill="#47566b" fill-opacity="0.1" stroke="#47566b"/><path d="M32 -4.5 v9 l8 -4.5 z" fill="#47566b"/><text x="58" y="4">Following a box&#39;s arrow reads the segment forward. Going against it reads backward.</text></g>
<g transform="translate(0 77)"><rect y="-8" width="46" height="16" rx="4" fill="#b86e00" fill-opacity="0.1" stroke="#b86e00" stroke-dasharray="5 3"/><path d="M14 -4.5 v9 l-8 -4.5 z" fill="#b86e00"/><text x="58" y="4">This segment is flipped, because most passes through it run backward.</text></g>
<g transform="translate(0 99)"><path d="M0 0 H46" stroke="#47566b" stroke-width="8"/><path d="M18 -3 l-4 3 l4 3 M25 -3 l-4 3 l4 3 M32 -3 l-4 3 l4 3" fill="none" stroke="#fff" stroke-width="1.5"/><text x="58" y="4">Three arrows mark a reversed pass, which crosses its segment from right to left.</text></g>
</g>
</svg>
