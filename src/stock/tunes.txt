# Boasts about playing a tune, in the form of boasts.txt. A ~ stands for the word that was taught.
#
# That word takes the first beat, so a row serves each shape of word that leaves it half a line with
# a light syllable or two in front. The last word is one of the stock's, so that it can be rhymed.
# Any word at all has to make sense as the tune's name, and mustn't sound like a name for the rival,
# so no row says "your ~". A retort leaves the word out, as it may no longer be kept.
#
# A dare tells the rival to do something. Every shape has rows that rhyme with "king", so that two
# taught words can share a couplet.

# For LOVE, u-NIQUE and tri-ni-DAD
fitz brag | ~ makes me *king              | of *all the wrong *notes
fitz brag | ~ rocks my *band              | they're *still feel-ing *sick
fitz brag | ~ shakes my *stand            | then *tight-en the *bolts
fitz brag | ~ is my *hit                  | it *sounds like a *miss
fitz brag | ~ needs my *thun-der          | it *needs a good *rest
fitz jab  | ~ cracks your *pan            | I *play it too *well
ivy  brag | ~ makes steel *sing           | it's *sing-ing for *help
ivy  brag | ~ is my *tune                 | your *one tune, you *mean
ivy  brag | ~ suits my *pan               | they're *both a bit *thin
ivy  brag | ~ needs my *hand              | it *needs a real *tun-er
ivy  jab  | ~ stumps your *band           | we *play it a-*sleep
ivy  jab  | ~ jams your *ham-mer          | and *yours nev-er *moved

fitz brag | on ~ my drums *ring           | they *ring for re-*pairs
fitz brag | on ~ I bring *thun-der        | and *wash out the *tune
fitz jab  | on ~ you go *flat             | I *went there for *you
fitz dare | hear ~ from my *band          | I'd *much rath-er *not
ivy  brag | on ~ my notes *sing           | they *don't know the *words
ivy  jab  | on ~ your drums *rat-tle      | that's *on-ly the *cups
ivy  dare | hear ~ played by *hand        | I *thought it was *feet

fitz brag | I play ~ on the *road         | the *road has been *closed
fitz brag | I make ~ shake the *ground    | you *shook out the *tune
fitz jab  | you play ~ with a *comb       | and *still it beats *yours
ivy  brag | I make ~ ring so *sweet       | it *sticks to the *pan
ivy  brag | I play ~ with such *ease      | you *skip the hard *part
ivy  jab  | you play ~ out of *tune       | I *learned it from *you

# For MAN-go and ca-LYP-so
fitz brag | ~ will *ring                  | we've *wait-ed all *year
fitz brag | ~ will *thun-der              | and *clear the whole *yard
ivy  brag | ~ shall *sing                 | it *shall, on my *drum
ivy  brag | ~ rings *clear                | it's *clear-ly all *wrong

fitz brag | on ~ I'm *king                | your *crown is a *lid
fitz brag | on ~ I'm *grand               | you're *grand till you *play
fitz jab  | on ~ you *squeak              | that's *called a high *note
ivy  brag | on ~ I *sing                  | to *cov-er the *pan
ivy  jab  | on ~ you *blun-der            | and *still take the *cup
ivy  jab  | on ~ you're *flat             | your *ear needs a *tune
ivy  dare | hear ~ take *flight           | it's *try-ing to *hide

fitz brag | I play ~ like *thun-der       | no *won-der they *hide
fitz brag | I play ~ all *night           | you *might get it *yet
fitz jab  | you play ~ so *flat           | it *lies down for *me
ivy  brag | I make ~ ring *sweet          | you *boiled it to *jam
ivy  brag | I play ~ by *ear              | next *time use your *hands
ivy  jab  | you play ~ by *chance         | and *win ev-ery *time

# For CAR-ni-val
fitz dare | hear ~ *ring                  | I *heard a lid *drop
fitz dare | hear ~ *thun-der              | I *heard a light *driz-zle
fitz dare | learn ~ *first                | I *taught it to *you
ivy  dare | hear ~ *sing                  | it *has a sore *throat
ivy  dare | play ~ *right                 | I *did, and you *wept
ivy  brag | my ~ *chimes                  | it's *al-ways too *slow

fitz brag | I let ~ *ring                 | you *let it go *flat
fitz brag | I make ~ *dance               | it *tripped on your *bass
fitz jab  | you make ~ *squeak            | then *lend me some *oil
ivy  brag | I make ~ *sing                | it *sang a com-*plaint
ivy  brag | I play ~ *sweet               | it *needs some more *salt
ivy  jab  | you play ~ *flat              | I *flat-tened you, *though
