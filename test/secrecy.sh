#!/bin/sh
# Fails if a query or a mutation has no proof in src/secrecy.stet that's named after it.
cd "$(dirname "$0")/../src" || exit

# These go through Stet's sign-in, and have nothing to do with walks.
exempt='account.stet:(join|sign_in|change_password)|reset.stet:(send_link|set_password)'

exports=$(grep -rE '^export ' --include='*.stet' . |
  sed -E 's|^\./([^:]*):export [a-z]+ ([a-z0-9_]+).*|\1:\2|' | grep -vxE "$exempt" | cut -d: -f2 | sort)
proofs=$(sed -nE 's/^pub fn ([a-z0-9_]+)_hides_pairs\(.*/\1/p' secrecy.stet | sort)

if [ -z "$exports" ] || [ "$exports" != "$proofs" ]; then
  echo "Each export needs a name of its own, and a proof called NAME_hides_pairs in src/secrecy.stet."
  echo "Exports:" $exports
  echo "Proofs: " $proofs
  exit 1
fi
