# freqcap

Explains limits on how often one viewer may see an ad, such as `2/1h,5/day@campaign`.
