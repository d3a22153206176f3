













































3366044253 #2 504

2066031906 0 RВ6‚~C	еDgoneFauroraБ\y„я	lJУOoZЎС6NsCCODВ6‚~C	еDgoneFauroraБpM‚y¬xЎС6NsCCODБъІCannВ6‚~C	еEspareFauroraБ\y„я	lJУOoZЎС6NsCCODВ6‚~C	еEspareFauroraБpM‚y¬xЎС6NsCCODВ6‚~C	еFqueuedFauroraБ\y„я	lJУOoZЎС6NsCCODВ6‚~C	еFqueuedFauroraБpM‚y¬xЎС6NsCCODВ6‚~C	еEwrongFauroraБ\y„я	lJУOoZЎС6NsCCODВ6‚~C	еEwrongFauroraБU>ѓ$vk sБpM‚y¬xЎС6NsCCODВ6‚~C	еEwrongFauroraБU>ѓ$vk sБы»Љ

2184213496 1 
