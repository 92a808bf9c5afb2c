# its part, and perhaps a theme | what the label prints | what a tuner may beat that into | ...
#
# An order is a whole warning. A fluid makes one with any fluid_risk, and so does a fitting with any
# fitting_risk. Fluids and fittings are all plural, so that every verb agrees with them.
#
# A boast that opens on a word such as tri-ni-DAD has to follow a beat. An order that can't end on
# one has a spare wording that does, marked with a +, which comes in only once such a word is taught.

order motion | keep *up-right | keep *up-right and *stead-y | keep *up-right, don't *faint | *try to keep *up-right
order damage | *han-dle with *care | *han-dle with *awe | go *han-dle with *care | *lis-ten with *care
order heat | keep a-*way from *heat | keep a-*way from the *heat | keep a-*way from my *heat | keep *far from my *heat | keep a-*way from my *pan
order heat | keep a-*way from *flame | keep a-*way from the *flame | keep *back from my *flame | keep a-*way from my *fame
order heat | keep *out of *sun-light | keep *out of the *sun-light | keep *out of my *sun-light | keep *out of my *spot-light | +keep *out of my *light
order heat | *store in a *cool place | store your *pride in a *cool place | go *sulk in a *cool place | +store your *pride in a *can
order heat | a-*void *sparks | a-*void all my *sparks | a-*void these sweet *sparks
order motion | do not *drop | do not *drop your poor *jaw | do not *drop from the *shock | do not *drop to your *knees
order motion | do not *shake | do not *shake in your *shoes | do not *shake at the *knees
order motion | do not *roll | do not *roll up your *sleeves | do not *roll out your *pan | do not *roll those two *eyes
order motion | do not *stack | do not *stack up ex-*cus-es | do not *stack up your *hopes
order motion | *lift with both *hands | lift your *hat with both *hands | ap-*plaud with both *hands
order motion | keep *this side *up | keep *this side right *up | keep *up with this *side
order motion | re-*turn to *send-er | re-*turn to your *send-er | re-*turn to your *les-sons | +re-*turn to your *yard
order pressure | do not *punc-ture | do not *punc-ture your *pride | do not *punc-ture your *pan
order pressure | do not in-*hale | do not *e-ven in-*hale | do not *dare to in-*hale
order pressure | keep *tight-ly *closed | keep your *mouth tight-ly *closed | keep your *shop tight-ly *closed
order pressure | *o-pen *slow-ly | *o-pen up *slow-ly | *o-pen ears *slow-ly | +slow-ly *o-pen your *ears
order pressure | stand *well *back | stand *well to the *back | stand well *back and ad-*mire
order wet | keep *dry | keep your *hand-ker-chief *dry | keep *dry if you're *a-ble | keep *both your eyes *dry
order wet | re-*port *all *leaks | re-*port all your *leaks | re-*port all your *flats | con-*fess all your *leaks
order noise | wear *hear-ing pro-*tec-tion | wear *prop-er pro-*tec-tion | throw off *hear-ing pro-*tec-tion | +wear pro-*tec-tion from *sound
order noise | wear *gloves | wear your *fan-ci-est *gloves | wear *gloves for the *clap-ping
order damage | *check for *rust | check your *ham-mer for *rust | check your *med-als for *rust
order damage | dis-*pose of *safe-ly | dis-*pose of it *safe-ly | dis-*pose of your *tro-phies | dis-*pose of pride *safe-ly | +dis-*pose of your *pride
order damage | keep *clear of the *rim | keep *clear of my *rim | keep *clear of the *stage
order | *read the in-*struc-tions | go *read the in-*struc-tions | *read my in-*struc-tions | +go *read the front *page
order | seek *med-i-cal ad-*vice | seek *med-i-cal *help | seek some *tun-ing ad-*vice | seek some *ex-pert ad-*vice
order | ap-*proach with *cau-tion | ap-*proach me with *cau-tion | ap-*proach with a *bow

fluid | *con-tents | the *con-tents | my *con-tents
fluid | *va-pors | the *va-pors | sweet *va-pors
fluid | *fumes | the *fumes | sweet *fumes
fluid | *liq-uids | the *liq-uids | all *liq-uids
fluid | *sol-vents | the *sol-vents | strong *sol-vents
fluid | *oils | the *oils | these *oils

fluid_risk motion | may *set-tle | won't *set-tle | can't *set-tle | will not *set-tle | may not *set-tle
fluid_risk motion | may es-*cape | will es-*cape | es-*cape | can't es-*cape
fluid_risk motion | may *rise | will *rise | must *rise | may well *rise | start to *rise
fluid_risk pressure | may ex-*pand | will ex-*pand | ex-*pand | must ex-*pand
fluid_risk pressure | may ex-*plode | will ex-*plode | ex-*plode | must ex-*plode
fluid_risk heat | may ig-*nite | will ig-*nite | ig-*nite | must ig-*nite
fluid_risk heat | may *boil | will *boil | must *boil | may well *boil | start to *boil
fluid_risk wet | may *bub-ble | will *bub-ble | all *bub-ble | may well *bub-ble | start to *bub-ble
fluid_risk wet | may *spill | will *spill | must *spill | may well *spill | have to *spill
fluid_risk wet | may *foam | will *foam | all *foam | may well *foam | start to *foam

fitting | *seams | your *seams | those *seams
fitting | *seals | your *seals | those *seals
fitting | *lids | your *lids | those *lids
fitting | *drums | your *drums | cheap *drums
fitting | *riv-ets | your *riv-ets | those *riv-ets
fitting | *edg-es | your *edg-es | those *edg-es
fitting | *fit-tings | your *fit-tings | cheap *fit-tings

fitting_risk damage | may *rust | will *rust | must *rust | may well *rust | start to *rust
fitting_risk damage | may *split | will *split | must *split | may well *split | have to *split
fitting_risk damage | may *crack | will *crack | must *crack | may well *crack | start to *crack
fitting_risk damage | may *fail | will *fail | must *fail | may well *fail | will all *fail
fitting_risk damage | may cor-*rode | will cor-*rode | cor-*rode | must cor-*rode
fitting_risk wet | may *leak | will *leak | all *leak | may well *leak | start to *leak
fitting_risk pressure | may *burst | will *burst | must *burst | may well *burst | have to *burst
fitting_risk pressure | may *bend | will *bend | must *bend | may well *bend | have to *bend
fitting_risk pressure | may *buck-le | will *buck-le | all *buck-le | may well *buck-le | start to *buck-le
fitting_risk noise | may *rat-tle | will *rat-tle | all *rat-tle | may well *rat-tle | start to *rat-tle
