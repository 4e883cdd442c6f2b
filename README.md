# framelock
A Stet package that finds frames in a raw bit stream by their headers' checksums.
