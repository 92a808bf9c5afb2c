# whose it is, its kind, and perhaps a theme | the boast | what the rival answers if it wins
#
# A boast and its answer have two beats each. A brag is about the singer, a jab is about the rival's
# workmanship or vanity, and a flourish begins with its own "when" or "till". A tuner favors a boast
# whose theme is the warning's. The rows are grouped by rhyme.

fitz flourish noise    | when you *hear me play *met-al       | I *heard, and I *winced
ivy  jab heat          | you *tune like a *ket-tle            | and *you're in hot *wa-ter
ivy  brag              | I *sweet-en raw *met-al              | it's *giv-ing us *tooth-ache
ivy  jab wet           | your *bass is a *ket-tle             | it *still made you *sweat
both brag damage       | my *pan's in fine *fet-tle           | it's *held up with *string

fitz flourish heat     | when I *burn up the *night           | you *scorched your own *stand
ivy  brag              | my *oc-taves are *right              | you *had a good *guess
fitz jab               | your *ten-or's a *fright             | it *fright-ened you *plen-ty
fitz brag heat         | my *chrome is too *bright            | it's *all you've got *go-ing
ivy  flourish motion   | when my *high notes take *flight     | they *nev-er came *back
ivy  jab noise         | your *bass is po-*lite               | and *yours has no *man-ners

fitz flourish noise    | when I *strike up the *band          | the *band went on *strike
ivy  brag              | there's *gold in this *hand          | there's *lead in that *wrist
fitz brag pressure     | I'm *in such de-*mand                | they *want back their *mon-ey
ivy  jab pressure      | your *head is so *grand              | at *least it holds *pitch
both brag              | I'm the *best in the *land           | the *is-land is *small

fitz flourish motion   | when my *band hits the *road         | the *road hit you *back
ivy  brag              | I *cracked the whole *code           | you *cracked the whole *pan
fitz brag pressure     | my *bass takes the *load             | it *sags in the *mid-dle
ivy  jab damage        | your *notes all cor-*rode            | yours *nev-er got *start-ed
both brag              | there's a *tro-phy I'm *owed         | go *send them the *bill

ivy  brag damage       | I *beat it in *shape                 | the *shape of a *yam
fitz jab damage        | your *pan's held with *tape          | you *bor-rowed the *roll
ivy  jab               | you *tune in a *cape                 | it *keeps off your *dust
both jab damage        | your *high notes all *scrape         | they *scrape the sky *clean

fitz flourish          | when I *pick up the *prize           | you *picked it up *once
ivy  jab pressure      | your *head's twice its *size         | it's *full of good *mu-sic
ivy  brag wet          | I bring *tears to their *eyes        | they *wept for the *drum
fitz brag noise        | my *bass shakes the *skies           | the *skies have com-*plained
both jab               | your *tun-ing fork *lies             | it *learned that from *you

fitz brag              | my *ham-mer means *trou-ble          | it *does, for the *drum
ivy  jab damage        | your *cel-los are *rub-ble           | you *cop-ied them, *though
ivy  brag              | my *notes all ring *dou-ble          | we *call that a *buzz
fitz jab pressure      | your *fame is a *bub-ble             | it's *ris-ing past *yours

fitz brag heat         | my *rhy-thm will *boil               | it *hard-ly got *warm
fitz jab damage        | your *ten-or is *foil                | it's *wrap-ping you *up
ivy  brag wet          | I *get songs from *oil               | they *sound a bit *crude
fitz jab wet           | your *notes taste of *oil            | at *least they run *smooth
both jab               | your *tun-ing is *toil               | you *might try some *work

fitz flourish noise    | when I *wake up the *hill            | the *hill want-ed *sleep
ivy  brag              | it's *noth-ing but *skill            | it's *noth-ing but *luck
ivy  jab noise         | you *tune with a *drill              | and *you with a *brick
fitz brag motion       | I *rock Lav-en-*tille                | you *rocked it to *sleep
both brag motion       | the *crowd can't keep *still         | they're *try-ing to *leave

ivy  jab               | your *tal-ent is *chrome             | and *yours is a *ru-mor
fitz flourish noise    | when I *ham-mer it *home             | you *had the wrong *house
fitz jab               | you *tune with a *comb               | I *part notes like *hair
ivy  brag              | I *bring the cup *home               | you *brought it for *tea

ivy  brag              | it's *my ear they *trust             | they *have-n't much *choice
fitz jab damage        | your *med-als are *dust              | at *least I have *med-als
ivy  jab damage        | your *best note is *rust             | it's *bet-ter with *age
fitz brag motion       | I *leave you in *dust                | go *sweep your own *yard

fitz brag              | each *blow is a *hit                 | you *hit your own *thumb
ivy  jab pressure      | your *crown does-n't *fit            | I'm *hav-ing it *stretched
ivy  jab               | you're *flat by a *bit               | you're *sharp by a *mile
both brag              | my *notes nev-er *quit               | we *wish that they *would

ivy  brag              | I *still have the *knack             | you *left it at *home
fitz brag noise        | it *takes me one *whack              | it *sounds like it, *too
ivy  jab               | your *notes have gone *slack         | they're *tak-ing a *bow
fitz flourish motion   | when I *roll down the *track         | your *wheel has come *off

ivy  jab noise         | your *high notes all *squeak         | they *squeak past your *best
ivy  brag              | it's *all in tech-*nique             | then *send off for *some
fitz brag noise        | I *make the steel *speak             | it's *beg-ging for *mer-cy
fitz jab damage        | your *style is an-*tique             | and *worth more than *yours
both brag              | I *win twice a *week                 | that's *dom-i-noes, *dear

fitz brag              | I *al-ways come *first               | you're *first to go *flat
ivy  jab               | your *best is my *worst              | your *worst is well *known
ivy  jab               | your *bow is re-*hearsed             | I *need it so *of-ten
fitz flourish pressure | when my *bass lets it *burst         | we *swept up the *bits

ivy  brag              | my *o-ver-tones *blend               | like *sand in the *rice
fitz brag noise        | the *cheers nev-er *end              | they *nev-er be-*gan
ivy  jab damage        | your *notes nev-er *mend             | they *nev-er were *bro-ken
fitz jab               | you *on-ly pre-*tend                 | I *learned it from *you

fitz brag              | I *live for the *bat-tle             | then *bring a real *pan
ivy  jab noise         | your *bass calls the *cat-tle        | the *cat-tle have *taste
fitz jab noise         | your *ten-or's a *rat-tle            | it *rat-tled you *bad-ly
ivy  jab               | your *boast-ing is *prat-tle         | it's *prat-tle in *tune

ivy  brag              | I *tune with one *knuck-le           | next *time use a *ham-mer
fitz jab               | your *scales make me *chuck-le       | laugh *now while you *can
both flourish pressure | when I *make the steel *buck-le      | it's *meant to stay *round

ivy  brag              | I *own the whole *scale              | it's *miss-ing some *notes
fitz jab               | your *cups were on *sale             | and *still you have *none
ivy  jab damage        | you *tune with a *nail               | I *nailed it, of *course
fitz jab wet           | your *ten-or's a *pail               | it's *bail-ing you *out

ivy  brag              | I *sweet-en the *air                 | then *o-pen a *win-dow
fitz flourish noise    | when I *light up the *square         | they *called the bri-*gade
ivy  jab damage        | your *pan needs re-*pair             | it's *worn from the *win-ning
fitz jab               | you *tune on a *prayer               | and *mine have been *an-swered

ivy  brag              | my *ten-or is *sweet                 | it's *draw-ing the *ants
fitz flourish motion   | when my *pan hits the *street        | you *dropped it a-*gain
fitz brag motion       | they're *up on their *feet           | they're *look-ing for *tax-is
ivy  jab               | your *crown's a re-*ceipt            | for *goods I de-*liv-ered
both brag heat         | I'm *bring-ing the *heat             | I *brought a thick *coat

fitz brag noise        | they're *chant-ing my *name          | they *want you to *stop
ivy  jab               | your *notes sound the *same          | they're *all of them *per-fect
ivy  jab               | you *pol-ish your *fame              | it's *worth a good *shine
fitz brag heat         | my *rhy-thm's a *flame               | I *blew, and it's *out
ivy  brag              | I *put bells to *shame               | they *blush for your *sake

ivy  flourish          | when I *whis-per to *pan             | it *asked you to *stop
fitz jab               | your *ten-or's a *can                | it *can, and yours *can't
fitz brag              | my *cups fill a *van                 | they're *all made of *pa-per
ivy  brag              | each *dent is a *plan                | then *sack the poor *plan-ner

ivy  brag              | I *turn tin to *gold                 | it's *turn-ing us *green
fitz brag heat         | my *ham-mer is *gold                 | no *won-der it's *soft
fitz jab heat          | your *rhy-thm is *cold               | it *gave you the *chills
ivy  jab pressure      | your *pitch will not *hold           | it *held the whole *crowd
ivy  brag              | steel *does as it's *told            | you *told it all *wrong

fitz brag noise        | I'm the *talk of the *town           | you *should hear them *talk
ivy  jab               | you *sleep in your *crown            | I've *no time to *change
fitz flourish          | when my *ham-mer comes *down         | it *lands on your *toe
ivy  brag              | my *ear wears the *crown             | it's *slipped on one *side

ivy  jab               | you *tune by the *pound              | I'm *worth all my *weight
fitz brag motion       | my *bass moves the *ground           | the *ground wants to *leave
ivy  brag noise        | I *gave steel its *sound             | it *wants to re-*turn it
both flourish          | when the *champ comes a-*round       | then *let me know *when

fitz brag              | my *ham-mer is *king                 | then *call an e-*lec-tion
ivy  brag              | I *teach steel to *sing              | it's *skip-ping your *class
ivy  jab noise         | your *notes nev-er *ring             | they *ring in your *dreams
fitz flourish noise    | when I *make this drum *ring         | and *no one picks *up

ivy  brag noise        | I *tune it by *ear                   | try *us-ing the *oth-er
fitz jab               | one *note takes a *year              | and *lasts for a *hun-dred
fitz brag noise        | I *make the stands *cheer            | they *cheer when you *stop
ivy  brag              | my *fifths are so *clear             | we *see right through *you

ivy  brag              | I'm *al-ways in *tune                | with *what, may I *ask
fitz jab               | you *tune with a *spoon              | I *stir the whole *town
fitz brag noise        | I'm *heard on the *moon              | then *go and play *there
ivy  jab               | you're *flat be-fore *noon           | you're *flat be-fore *break-fast
both jab               | you *bow far too *soon               | it *saves the crowd *time

fitz flourish noise    | when I *go ra-ma-*jay                | you *lost your own *place
ivy  flourish          | once my *pan starts to *play         | we're *still wait-ing, *dear
fitz brag motion       | I'll *blow you a-*way                | you're *all out of *puff
ivy  jab               | you *pose half the *day              | I *win in the *oth-er

ivy  brag              | I *put soul in *steel                | it *wants to get *out
fitz brag              | I *make the steel *kneel             | it's *beg-ging for *help
ivy  jab motion        | you *tune like a *wheel              | I *rolled o-ver *you
fitz jab               | your *notes have no *feel            | you *felt them all *right

fitz jab               | your *ten-or is *flat                | it *flat-tened your *band
fitz jab noise         | your *pan's a wet *cat               | it *lands on its *feet
ivy  jab pressure      | you've *out-grown your *hat          | it *shrank in the *rain
fitz brag              | I'm *bet-ter than *that              | well, *not by a *lot

ivy  brag noise        | I *ring like a *bell                 | a *bi-cy-cle *bell
fitz jab               | your *pans nev-er *sell              | they're *too good to *part with
ivy  brag              | my *touch is a *spell                | a *dry one, of *late
both jab               | you're *flat, I can *tell            | you're *tell-ing tall *tales

ivy  jab               | you *can't find a *note              | I *found all of *yours
fitz brag              | I've *won ev-ery *vote               | you *count-ed them, *too
ivy  jab wet           | your *bass is a *boat                | it's *sail-ing past *you
ivy  brag              | I *need just one *note               | it's *all that you've *got

fitz brag noise        | my *bass is pure *thun-der           | and *nev-er a *drop
ivy  jab noise         | you're *noth-ing but *thun-der       | and *you're on-ly *driz-zle
ivy  jab               | your *best is a *blun-der            | it's *bet-ter than *yours
ivy  brag              | my *ear is a *won-der                | we *won-der a *lot
fitz jab wet           | your *band's go-ing *un-der          | we're *div-ing for *pearls

fitz flourish          | when I *pick up my *ham-mer          | you *hold the wrong *end
ivy  jab noise         | your *cel-los all *stam-mer          | they're *speech-less with *joy
ivy  jab               | you're *noth-ing but *glam-our       | I *wear it so *well
fitz brag              | I *win with one *ham-mer             | you *broke all the *rest

fitz brag              | I *play as I *please                 | you *please on-ly *you
ivy  brag              | I *tune it with *ease                | it's *hard on the *hear-er
ivy  jab               | you've *lost all your *keys          | I *still pick your *lock
fitz jab pressure      | your *boasts are all *breeze         | they *blew you off *stage

ivy  jab pressure      | you're *swol-len with *pride         | I've *plen-ty to *show
fitz brag wet          | my *bass turns the *tide             | the *tide has gone *out
both jab motion        | your *oc-taves are *wide             | there's *room for my *tal-ent

ivy  brag              | I'm *right at all *times             | you're *right now and *then
fitz brag noise        | my *ham-mer has *rhymes              | it *beats them to *bits
ivy  brag noise        | my *top oc-tave *chimes              | it *strikes the wrong *time
fitz jab               | your *notes taste of *limes          | they *sweet-en the *punch

fitz brag              | I *strike with-out *warn-ing         | and *most-ly you *miss
ivy  jab               | you're *flat by the *morn-ing        | I *played all night *long
both brag noise        | I *ring till the *morn-ing           | the *neigh-bors have *moved

ivy  brag wet          | I *make the steel *cry               | it *cries to go *home
fitz brag pressure     | my *notes scratch the *sky           | they *scratch, I'll a-*gree
fitz jab wet           | your *rhy-thm is *dry                | and *yours is all *wet
ivy  jab               | you *don't e-ven *try                | I *don't have the *need

fitz brag              | you're *in for a *shock              | I *felt a small *tick-le
ivy  brag              | I'm *true as a *clock                | you're *wound up too *tight
both jab damage        | your *notes on-ly *knock             | they *knocked you right *out

fitz brag motion       | I *make the drums *dance             | they've *two left feet *each
ivy  jab               | you *tune it by *chance              | and *chance is my *friend
ivy  brag              | I *tune at a *glance                 | you *ought to look *twice
both jab               | you *have-n't a *chance              | I *make my own *luck

ivy  brag              | my *pitch is per-*fec-tion           | your *pitch is a *lake
fitz jab damage        | your *scale needs cor-*rec-tion      | it *weighed you as *light
ivy  jab               | you *court your re-*flec-tion        | it's *fond of me, *too

ivy  brag              | I *nev-er strike *twice              | we're *grate-ful for *that
fitz jab heat          | your *rhy-thm is *ice                | it's *cool, you mean, *pard-ner
both brag              | I *name my own *price                | and *no-bod-y *pays

fitz brag              | my *name's in the *news              | for *keep-ing folks *up
ivy  jab damage        | each *note is a *bruise              | and *you're the sore *los-er
both brag              | it's *me they will *choose           | to *car-ry the *stands

ivy  brag              | there's *song in my *hands           | then *let it get *out
fitz brag              | I *tune for ten *bands               | and *nine want a *re-fund

fitz brag heat         | my *ham-mer throws *sparks           | and *not a note *catch-es
ivy  brag              | I *take the top *marks               | you *take them from *me
ivy  jab noise         | your *dou-ble pan *barks             | it *bites just as *well

ivy  brag              | each *tap is a *hymn                 | we're *pray-ing you *stop
fitz jab heat          | your *chrome's go-ing *dim           | it's *rubbed by my *fans
both jab               | you *tuned the wrong *rim            | it *still beat your *best

fitz brag              | I *own ev-ery *stage                 | then *sweep it some *time
ivy  jab damage        | your *notes show their *age          | they're *vin-tage, my *friend
both brag              | I *fill the front *page              | your *head takes the *room

ivy  brag pressure     | I *shine un-der *press-ure           | you *squeak when you're *squeezed
fitz brag              | my *rhy-thm is *fresh-er             | it's *hard-ly half *ripe
ivy  jab noise         | you *sound like a *thresh-er         | I'm *bring-ing in *priz-es
both jab               | you *need a re-*fresh-er             | I'll *not be your *pu-pil

both brag noise        | the *crowd will go *wild             | they *will, at the *noise
fitz jab heat          | your *rhy-thm is *mild               | it *still made you *jump
ivy  brag              | the *judg-es all *smiled             | they *did it from *pit-y
