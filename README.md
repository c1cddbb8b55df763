# Fiddle Tune Pitch Tracker

Turns a solo fiddle recording into notes, keeping quick ornaments and the player's own tuning.
