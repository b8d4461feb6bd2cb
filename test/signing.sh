#!/bin/sh
# Unlocks a real signing key, as in README.md.
set -eu

if ! command -v ssh-keygen > /dev/null; then
  echo "ssh-keygen isn't installed" > "$SKIP_FILE"
  exit 0
fi

umask 077
unset SSH_AUTH_SOCK SSH_ASKPASS_REQUIRE
echo 'open sesame' > passphrase.txt
ssh-keygen -q -t ed25519 -N 'open sesame' -f key
echo release > release.tar

# This tool gives up after one wrong passphrase, so the status is its own.
status=0
echo wrong | "$PROGRAM" -p 'Enter passphrase*:' ssh-keygen -Y sign -f key -n file release.tar \
  > transcript || status=$?
[ "$status" = 255 ]
[ ! -e release.tar.sig ]

"$PROGRAM" -p 'Enter passphrase*:' -f passphrase.txt ssh-keygen -Y sign -f key -n file release.tar \
  > transcript
ssh-keygen -Y check-novalidate -n file -s release.tar.sig < release.tar
grep -q 'Enter passphrase' transcript
if grep -q sesame transcript; then exit 1; fi

# Changes its passphrase.
printf '%s\n' 'open sesame' 'open sesame 42' 'open sesame 42' > change.txt
"$PROGRAM" -p 'Enter old passphrase:' -p 'Enter new passphrase*:' -p 'Enter same passphrase again:' \
  -f change.txt ssh-keygen -p -f key > transcript
ssh-keygen -y -P 'open sesame 42' -f key > /dev/null

# Signs several files, which asks for each.
touch a b c
echo 'open sesame 42' | "$PROGRAM" -p 'Enter passphrase*:' --again-after 'Write signature to *' \
  sh -c 'for file in a b c; do ssh-keygen -Y sign -f key -n file $file; done' > transcript
for file in a b c; do ssh-keygen -Y check-novalidate -n file -s $file.sig < $file; done
