














































617389299 #2 490

3941082153 0 RВ6‚~C	еDgoneFauroraБ\y„я	lJУOoZЎС6NsCCODВ6‚~C	еDgoneFauroraБpM‚y¬xЎС6NsCCODБъІCannВ6‚~C	еDgoneFauroraБ\y„я	lJУOoZ`В6‚~C	еFqueuedFauroraБ\y„я	lJУOoZЎС6NsCCODВ6‚~C	еFqueuedFauroraБpM‚y¬xЎС6NsCCODВ6‚~C	еEwrongFauroraБ\y„я	lJУOoZЎС6NsCCODВ6‚~C	еEwrongFauroraБ\y„я	lJУOoZЎС6NsCHADВ6‚~C	еEwrongFauroraБpM‚y¬xЎС6NsCCODВ6‚~C	еEwrongFauroraБpM‚y¬xЎС6NsCCOD

2184213496 1 
