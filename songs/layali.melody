# An exercise in maqam Bayati, in the ten beats of sama'i thaqil.
title: Ya Leili, Ya ʿEini
time: 10/8

D4:8 |
G4:4 F4:8 G4:16 A4 G4 F4 Ed4 F4 G4 F4 Ed4 D4 Ed4:8 r
F4:8 G4:4 A4:8 Bb4:16 A4 G4 F4 G4:4 / A4:8 Bb4
C5:4 Bb4:8 A4:16 Bb4 A4 G4 F4:8 G4:4 r:8 G4
F4:4 Ed4:8 F4:16 G4 F4 Ed4 D4:2 r:8
