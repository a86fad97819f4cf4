#!/bin/sh
# Follows README.md's first project with the built program, $PROGRAM, on real folders.
set -eu

stories() { "$PROGRAM" "$@" > out; }
said() { grep -qF -- "$1" out || { echo "expected '$1', but got: $(cat out)"; exit 1; }; }
has_files() { [ "$(ls -A "$1/recordings" | wc -l)" -eq "$2" ] || { echo "$1 should have $2"; exit 1; }; }

head -c 300000 /dev/urandom > raven.wav
stories init school --place school --space 500G --copies 2
stories join hall --from school --place hall --space 500G
stories join archive --from school --place archive --space 2T

stories add school raven.wav --title Raven --storyteller Aana --allow school --allow hall
stories meet school hall
said 'from school to hall'
stories meet school archive
has_files archive 0
stories get hall Raven listen.wav
cmp raven.wav listen.wav

stories withdraw school Raven

# The withdrawal is at the very end of the journal, and damage there mustn't undo it.
cp school/journal whole
{ head -c "$(($(wc -c < whole) - 40))" whole; head -c 40 /dev/zero; } > school/journal
if stories meet school hall 2> refusal; then echo 'the damaged journal was accepted'; exit 1; fi
grep -q 'is damaged' refusal
cp whole school/journal

stories meet school
said 'waiting for hall'
said 'to confirm 1 withdrawal'
has_files school 0
stories meet school hall
said 'No drive needs fetching'
has_files hall 0
