# A made-up region in twelve wheat varieties. A - marks a segment that's read backward.
Alder:    tel Rht1 Ppd Vrn1 Glu Lr34 Sr2 Cbf Psy- Gpc cen
Birch:    tel Rht1 Ppd Vrn1 Glu Lr34 Sr2 Cbf Psy- Gpc cen
Cedar:    tel Rht1 Ppd Vrn1 Glu Lr34 Sr2 Cbf Psy- Gpc cen

# Three share an inversion.
Dune:     tel Rht1 Glu- Vrn1- Ppd- Lr34 Sr2 Cbf Psy- Gpc cen
Ember:    tel Rht2 Glu- Vrn1- Ppd- Lr34 Sr2 Cbf Psy- Gpc cen
Fallow:   tel Rht2 Glu- Vrn1- Ppd- Lr34 Sr2 Cbf Psy Gpc cen

# Three share a deletion.
Garnet:   tel Rht1 Ppd Vrn1 Glu Cbf Psy- Gpc cen
Harvest:  tel Rht1 Ppd Vrn1 Glu Cbf Psy- Gpc cen
Ibis:     tel Rht1 Ppd Vrn1 Glu Cbf Psy- cen

# Two have extra copies of a segment, and one has a stretch from a wild relative.
Juniper:  tel Rht1 Ppd Vrn1 Glu Lr34 Sr2 Cbf Cbf Psy- Gpc cen
Kestrel:  tel Rht1 Ppd Vrn1 Glu Lr34 Sr2 Cbf Cbf Cbf Psy- Gpc cen
Larkspur: tel Rht1 Ppd Vrn1 Glu Yr9 Sr31 Cbf Psy- Gpc cen
