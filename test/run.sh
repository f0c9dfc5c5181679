#!/bin/sh
# Runs the built program, $PROGRAM, in an empty folder.
set -e
top=$(pwd -P)

# Runs the program, which has to exit with 1 and print only to standard error. That's left in $top/message.
refused() {
  code=0
  "$PROGRAM" "$@" > "$top/printed" 2> "$top/message" || code=$?
  if [ "$code" != 1 ] || [ -s "$top/printed" ]; then
    echo "this should have been refused, but exited with $code: $*" >&2
    cat "$top/printed" "$top/message" >&2
    exit 1
  fi
}

"$PROGRAM" --help | grep -q usage
"$PROGRAM" demo --width 100 -o demo

# An input isn't replaced even if it's reached through a link.
ln -s demo/filled.ppm link.ppm
cp link.ppm before.ppm
refused fill link.ppm demo/mask.ppm --seed 2 -o demo
grep -q 'a result would replace it' message
cmp link.ppm before.ppm

# An input may be a pipe.
mkfifo pipe
cat demo/picture.ppm > pipe &
"$PROGRAM" fill pipe demo/mask.ppm -o piped
wait
cmp piped/filled.ppm demo/filled.ppm

# Its header may be long.
{ printf 'P6 #%0200000d' 0 && tail -c +3 demo/picture.ppm; } |
  "$PROGRAM" fill /dev/stdin demo/mask.ppm -o wordy
cmp wordy/filled.ppm demo/filled.ppm

# One that can't be used is refused as soon as that's clear, so its writer doesn't get to the end.
refuses_early() {
  { printf '%s' "$1" && dd if=/dev/zero bs=65536 count=1000 2> /dev/null && touch finished; } |
    refused fill /dev/stdin demo/mask.ppm -o never
  grep -q "$2" message
  [ ! -e finished ]
}

refuses_early '' "isn't a binary PPM"
refuses_early 'P6 1 x' 'header is damaged'
refuses_early 'P6 0 1 255 ' 'width and height'
refuses_early 'P6 1 1 65535 ' 'from 0 to 255'
refuses_early 'P6 500 500 255 ' 'more bytes after'

# A demo is refused by a mask.ppm that isn't a plain file, or that's wrong only in its last piece.
refuses_demo() {
  refused demo --width 500 -o mine
  [ "$(cat message)" = 'vanish: mine/mask.ppm: the demo would replace it, so choose another --out' ]
  [ "$(ls -A mine)" = mask.ppm ]
  rm -r mine/mask.ppm
}

"$PROGRAM" demo --width 500 -o large
mkdir mine
mkfifo mine/mask.ppm
refuses_demo
mkdir mine/mask.ppm
refuses_demo
for target in nowhere mask.ppm ../large/mask.ppm; do
  ln -s "$target" mine/mask.ppm
  refuses_demo
done
{ head -c "$(($(wc -c < large/mask.ppm) - 1))" large/mask.ppm && printf x; } > mine/mask.ppm
refuses_demo

# Its own mask is left as it is, and its picture gets the permissions of any other new file.
ln large/mask.ppm mine/mask.ppm
"$PROGRAM" demo --width 500 -o mine
diff -r mine large
[ mine/mask.ppm -ef large/mask.ppm ]
[ "$(ls -l mine/picture.ppm | cut -c 1-10)" = "$(ls -l message | cut -c 1-10)" ]

# A result isn't saved through a link, which could lead to a picture of mine.
mkdir linked
cp demo/picture.ppm linked/snap.ppm
for name in filled.ppm origins.ppm origins.csv; do
  ln -s snap.ppm "linked/$name"
  for command in 'demo --width 50' 'fill demo/picture.ppm demo/mask.ppm'; do
    refused $command -o linked
    grep -q "linked/$name" message
    cmp linked/snap.ppm demo/picture.ppm
  done
  rm "linked/$name"
done

# A keep mask may be a pipe.
"$PROGRAM" demo --friend --width 100 -o friend
cat friend/keep.ppm | "$PROGRAM" fill friend/picture.ppm friend/mask.ppm --keep /dev/stdin -o kept
for name in filled.ppm origins.ppm origins.csv; do cmp "kept/$name" "friend/$name"; done

# It isn't replaced even if it's reached through a link.
cp friend/keep.ppm kept/origins.ppm
ln -s kept/origins.ppm keep_link.ppm
refused fill friend/picture.ppm friend/mask.ppm --keep keep_link.ppm -o kept
grep -q 'keep_link.ppm: a result would replace it' message
cmp keep_link.ppm friend/keep.ppm

# An input behind a link that leads out of the output folder is refused, with advice that works.
mkdir work
cd work
ln -s ../friend photos
refused fill photos/picture.ppm photos/mask.ppm -o .
[ "$(cat ../message)" = "vanish: photos/picture.ppm: it's behind a link that leads out of the output folder, so choose another --out" ]
[ "$(ls -A)" = photos ]
"$PROGRAM" fill photos/picture.ppm photos/mask.ppm -o out
cd ..

# Any input, by any link and any spelling, either fills or is named with that advice. Each case has the
# folder to run in, the output folder, the input's name with % for its file, and how it should end.
mkdir -p album/inner
cp friend/picture.ppm friend/mask.ppm friend/keep.ppm album/inner
ln -s album alias
ln -s inner album/near
ln -s "$top/album/inner" album/absolute
ln -s "$top/alias/inner" album/aliased
ln -s ../album/inner album/back
ln -s ../inner album/inner/up
ln -s ../friend album/away
ln -s "$top/friend" album/far
ln -s ../../friend album/inner/away
ln -s away album/chain
for name in picture.ppm mask.ppm keep.ppm; do ln -s "../friend/$name" "album/link_$name"; done
while read -r folder out spelling outcome; do
  for stem in picture mask keep; do
    picture=$top/friend/picture.ppm mask=$top/friend/mask.ppm keep=$top/friend/keep.ppm
    input=${spelling%\%}$stem.ppm
    eval "$stem=\$input"
    before=$(ls -A album)
    set -- fill "$picture" "$mask" --keep "$keep" -o "$out"
    if [ "$outcome" = fills ]; then
      (cd "$folder" && "$PROGRAM" "$@")
      cmp album/filled.ppm friend/filled.ppm
      rm album/filled.ppm album/origins.*
    else
      (cd "$folder" && refused "$@")
      [ "$(ls -A album)" = "$before" ]
      tail -n 1 message | grep -F "$input" | grep -q '^vanish: .*choose another --out$'
      # Where the link's own text doesn't show that it leads out, the runtime has its say first.
      [ "$outcome" = denied ] || [ "$(wc -l < message)" -eq 1 ]
    fi
  done
done << END
album . near/% fills
album . absolute/% fills
album . back/% fills
album . inner/up/% fills
album . away/../album/inner/% fills
. alias alias/aliased/% fills
album . away/% refused
album . far/% refused
album . link_% refused
album . ./inner//away/% refused
album . $top/album/away/% refused
. album/ album/away/% refused
. alias alias/far/% refused
album . chain/% denied
album $top/album away/% denied
. album alias/away/% denied
END
