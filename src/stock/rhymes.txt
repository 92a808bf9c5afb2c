# Each row is one rhyming sound. Words that are joined by a slash also begin their last stressed
# syllable alike, so they repeat each other and don't count as a rhyme.
settle metal kettle fettle
ignite/night/tonight right bright fright light/polite/flight sight white
expand band hand land grand stand demand
explode/load corrode/road owed code
escape/cape shape tape scrape
rise prize/surprise eyes size skies lies advise
bubble trouble double rubble
boil oil foil toil soil
spill hill skill still/laventille drill thrill will
foam home chrome comb
rust trust dust just/adjust
split hit fit bit quit
crack back stack track knack whack slack
leak week speak squeak technique antique
burst first worst rehearsed
bend friend end mend blend pretend
rattle battle cattle prattle
buckle chuckle knuckle
fail inhale scale sale nail pail
care air there compare/repair square prayer
heat sweet street beat feet receipt
flame fame name same shame blame
pan can began plan van
gold cold told sold hold old
town crown down renown
sound pound ground around
king ring sing thing spring
ear clear year near cheer
tune moon spoon noon june soon
play day away ramajay say pay
steel feel kneel wheel deal
flat hat that cat
bell well tell sell spell
note vote throat boat wrote
thunder wonder blunder under
hammer stammer glamour grammar
knees please ease breeze keys
pride tide side/outside guide wide
times chimes rhymes limes
warning morning
dry cry sky try by high
shock clock block knock
dance chance glance trance
protection perfection correction/direction reflection
advice twice price nice ice
shoes news bruise choose
hands bands stands
sparks marks barks larks
rim trim hymn dim
stage age page
pressure fresher/refresher thresher
wild mild smiled
