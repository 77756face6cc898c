Keeps a harbor's ships in order.

Usage:
  harbor dock [options] <ship>... <berth>
  harbor move <ship> <x> <y> [--speed=<knots>]
  harbor buoy (set | remove) <name> [--moored | --drifting]
  harbor --version

Options:
  -v, --verbose        Say more.
  -f, --force          Dock even if the berth is taken.
  -l, --log=<file>     Where to record it.
  -s, --speed=<knots>  How fast [default: 10].
  --moored             The buoy is anchored.
  --drifting           The buoy is free.
  --version            Show the version.
