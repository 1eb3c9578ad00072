# Each row is one sound, and lists the spellings that rhyme with each other.
# A letter that's on no row is a sound by itself.

# Vowels. A word's final a, as in "gila", rhymes with ā.
ā aa -a
ī ii ee
ū uu oo
ai
au

# Letters that Urdu writes apart and says alike.
z ż ẓ ẕ
s ṣ
t t̤
h ḥ
v w
ñ ṅ

# Sounds that take more than one letter.
ḳh
ġh
sh
ch
chh
bh
ph
th
ṭh
jh
dh
ḍh
ṛh
kh
gh
