[verse]
ya lei- _ _ _ _ _ _ _ _ _ _ _ li
[3.1] ya ʿei- _ _ _ _ _ ni
[3.9] ya ḥa-bī-bi _ _ _ _ taʿ-āl
[4.10] ya lei- _ _ _ _ _ li

[verse]
ya ʾa- _ _ _ _ _ _ _ _ _ _ _ mar
[3.1] naw-war _ _ _ lei- _ li
[3.9] wi ghan-ni
