#!/bin/sh
# README.md's first example, as it's shown there, and the report that it ends with.
set -eu

stories() { "$PROGRAM" "$@" > report; }

echo 'raven story' > raven.wav    # stands in for a real recording
stories init school --place school --space 500G --copies 2
stories join hall --from school --place hall --space 500G
stories join archive --from school --place archive --space 2T

stories add school raven.wav --title Raven --storyteller Aana --allow school --allow hall
stories meet school hall          # copies it to the hall
stories meet school archive       # doesn't copy it to the archive
stories get hall Raven listen.wav

stories withdraw school Raven
stories meet school

diff - report <<'END'
removed "Raven" (ea9c480effb6) from school, as wished
1 recording. The project wants 2 copies of each.

Drives:
  archive  at archive  0 B of 2.0 TB     away
  hall     at hall     12 B of 500.0 GB  away
  school   at school   0 B of 500.0 GB   here

Unfinished withdrawals:
  "Raven" (ea9c480effb6)  waiting for hall

Fetch next:
  hall  from hall  to confirm 1 withdrawal
END
