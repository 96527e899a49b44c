# A made-up library of 100 revisions, for trying the sentry.
# Usage: sh library.sh (list | build REVISION | measure REVISION MACHINE)
set -e

case $1 in
  list)
    seq 100 | sed 's/^37$/& Check bounds twice/; s/^83$/& Drop the NEON path/'
    ;;
  build)
    if [ "$2" -ge 60 ] && [ "$2" -le 61 ]; then
      echo "hash.c: unknown type" >&2
      exit 2
    fi
    ;;
  measure)
    sort=1000 hash=400 copy=50
    if [ "$2" -ge 37 ]; then sort=1200; fi
    if [ "$2" -ge 61 ]; then hash=440; fi
    if [ "$3" = arm ]; then
      if [ "$2" -ge 83 ]; then copy=100; fi
      if [ "$2" = 51 ]; then sleep 600; fi
      sort=$((sort * 3)) hash=$((hash * 3)) copy=$((copy * 3))
    fi
    printf 'sort %s\nhash %s\ncopy %s\n' $sort $hash $copy
    ;;
esac
