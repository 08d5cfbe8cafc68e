module glue

go 1.22

require hubheader v0.0.0

replace hubheader => ./hubheader
