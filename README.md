# Playtest keys

An HTTP service that hands out a cricket game's limited test keys to cover pairs of phone, language
and network, and reclaims keys from silent testers.
