# who says it, and on what occasion | what is said | what else may be said | ...
#
# The tuners mock each other's workmanship and vanity, and nothing else.

fitz new_drum | Who write this? Give me the big hammer. | That is not a label, that is a cry for help. | Forty-five gallons of nothing to say. Watch me. | I hear a road march in there already. | Stand back, Ivy. You might learn something.
ivy  new_drum | Good steel. Dreadful prose. | There is a tune in there. Try not to frighten it, Fitz. | I have had less to work with. I once retuned one of his. | Hush. I am listening to the label. | Somebody was paid to write that.

fitz rival_slips | Hear that? Even the dog leave. | Fix one note, break the next. Classic Ivy. | Steups. And she does give lessons. | You want to borrow a real hammer? | All that tapping, and it still gone sour. | Famous ear taking the night off?
ivy  rival_slips | It has neighbors, Fitz. Notes do. | Hit it harder. That has always worked before. | Ah, the Alleyne method. | Was that tuning, or demolition? | Less posing, more listening. | I felt that one in my teacup.

fitz rival_borrows | Aye! That is my line! | Take it, take it. I have plenty. | So you was listening after all.
ivy  rival_borrows | I believe that one is mine. | Do bring it back without dents. | It sounded better when I had it.

fitz finishes_first | Done! Somebody bring me a mauby while she catch up. | Finish! I could tune a next one while I wait. | Done. You could start clapping from now. | And that is how it does go.
ivy  finishes_first | There. Take your time, Fitz. The steel is used to it. | Finished. One only has to hit the right place. | Done, and not a bead of sweat. | I shall be having my tea.

fitz keep | That word? I was keeping it anyhow. | I could hang a whole band on that word. | Consider it welded.
ivy  keep | A sound choice. I shall tune around it. | Gladly. Spell it slowly for his hammer. | It will not move a hair.

fitz whacked | Weak? That is my best note! ...Pass the hammer. | I leave that there to see if you was listening. | One more lash, then. Cover your ears. | Nothing wrong with it. But I could make it righter.
ivy  whacked | Hm. You have an ear. How inconvenient. | I was coming to that. | A quarter of a hair flat, I grant you. | The heat of the night must have shifted it.

fitz stands_pat | I not touching it. You can't improve on thunder. | Next blow would only make her feel bad.
ivy  stands_pat | I shall leave it. Knowing when is the whole craft. | Another tap would be vanity. That is his department.

fitz wins | Thunder! Tell them in San Fernando! | I go need a longer shelf. | Don't feel bad, Ivy. Second is a nice little number. | Somebody paint my name on this drum. Bigger.
ivy  wins | Naturally. | Thank you. It was only a matter of being in tune. | Put it with the others, would you? | Never mind, Fitz. You were certainly the louder.

fitz loses | Steups. Roll the next drum. I remember every word. | Enjoy it. I have an answer warming on the fire. | That verse getting a reply, you hear? | The wind carry my best notes. Next drum!
ivy  loses | How nice for you. I have made a note of what you sang. | Volume has its admirers. I shall reply shortly. | Take your bow, Fitz. I can wait. I am composing. | I see. The next drum, please.
