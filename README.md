# rangefilter

An approximate membership filter for ranges of integer keys, as a Stet package.
