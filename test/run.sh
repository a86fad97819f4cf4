#!/bin/sh
# Takes a longer recording through README.md's first project and its repair of a label, with the
# built program, $PROGRAM, on real folders.
set -eu

stories() { "$PROGRAM" "$@" > out; }
said() { grep -qF -- "$1" out || { echo "expected '$1', but got: $(cat out)"; exit 1; }; }
has_files() { [ "$(ls -A "$1/recordings" | wc -l)" -eq "$2" ] || { echo "$1 should have $2"; exit 1; }; }

head -c 300000 /dev/urandom > raven.wav
stories init school --place school --space 500G --copies 2
stories join hall --from school --place hall --space 500G
stories join archive --from school --place archive --space 2T

stories add school raven.wav --title Raven --storyteller Aana --allow school --allow hall
stories meet school hall
said 'from school to hall'
stories meet school archive
has_files archive 0
stories get hall Raven listen.wav
cmp raven.wav listen.wav

# However the two are spelled, `get` saves nothing inside the drive.
is_inside() {
  code=0
  refusal=$("$PROGRAM" get "$1" Raven "$2" 2>&1) || code=$?
  case "$code $refusal" in "1 "*inside*) ;; *) echo "get $1 Raven $2: $code $refusal"; exit 1 ;; esac
}
ln -s hall to-hall
ln -s hall/recordings to-shelf
ln -s hall/listen.wav to-nothing
before=$(ls -AR hall)
(cd hall && is_inside . listen.wav)
(cd hall/recordings && is_inside .. listen.wav)
is_inside hall "$PWD/hall/listen.wav"
is_inside hall to-hall/listen.wav
is_inside to-hall hall/listen.wav
is_inside hall to-shelf/../listen.wav
is_inside hall to-nothing
is_inside hall hall/journal
is_inside hall hall/new/listen.wav
[ "$(ls -AR hall)" = "$before" ]

stories withdraw school Raven

# The withdrawal is at the very end of the journal, and damage there mustn't undo it.
cp school/journal whole
{ head -c "$(($(wc -c < whole) - 40))" whole; head -c 40 /dev/zero; } > school/journal
if stories meet school hall 2> refusal; then echo 'the damaged journal was accepted'; exit 1; fi
grep -q 'is damaged' refusal
cp whole school/journal

stories meet school
said 'waiting for hall'
said 'to confirm 1 withdrawal'
has_files school 0
stories meet school hall
said 'No drive needs fetching'
has_files hall 0

# README.md's steps for a damaged first line, when the seal above a withdrawal is damaged too.
echo 'owl story' > owl.wav
stories add school owl.wav --title Owl --storyteller Aana --allow school --allow hall
stories withdraw school Owl
seal=$(($(wc -l < school/journal) - 1))
sed "1s/project/prXject/; ${seal}s/saved/sXved/" school/journal > old-journal
rm school/journal
stories join school --from hall --name school2 --place school --space 500G
cat old-journal >> school/journal
if stories meet school hall 2> refusal; then echo 'the repair needed no acceptance'; exit 1; fi
grep -q 'is damaged' refusal
stories meet school hall --accept-damage
stories lost school school
stories retire school school
stories meet school hall
said 'from school2, as wished'
has_files hall 0
