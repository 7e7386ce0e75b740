# It Fit This Morning

A long hike with a backpack packed in layers, played in the terminal.
