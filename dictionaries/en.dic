218
a
about
address/SDG
after
again
all
also
always
am
an
and
answer/SDG
any
are
as
ask/SDG
at
be
because
been
before
being
believe/SDG
book/SM
bright/RYP
brown/R
but
by
café/SM
call/SDG
came
can
can't
cat/SM
change/SDG
check/SDGA
city/SM
clear/RYPU
come/SG
correct/SDG
could
day/SM
definite/Y
dictionary/SM
did
do
document/SM
does
doesn't
dog/SM
don't
each
easy/RY
every
final/Y
for
fox/SM
friend/SM
from
go
goes
good
got
great/RY
had
happy/RYPU
has
have
he
help/SDG
her
here
him
his
house/SM
how
I
I'm
if
in
into
is
isn't
it
it's
its
jump/SDG
just
kind/RYPU
know/SG
lazy/RY
learn/SDG
letter/SM
like/SDG
lock/SDGU
London/M
long/R
look/SDG
lot/SM
made
make/SG
many
me
meeting/SM
Monday/M
more
most
much
must
my
NASA
necessary/Y
need/SDG
never
new/RY
no
not
now
occur/SB
of
off
old/R
on
one
only
open/SDGA
or
other
our
out
over
pack/SDGU
Paris/M
people
plan/SB
please/SDG
quick/RYP
read/SGA
receive/SDG
replace/SDG
review/SDG
said
saw
say/SG
see/SG
send/SG
sent
separate/Y
server/SM
she
should
skip/SB
slow/RYP
small/R
so
some
spell/SDG
stop/SB
story/SM
suggest/SDG
suggestion/SM
take/SG
than
thank/SDG
that
the
their
them
then
there
these
they
thing/SM
this
those
three
through
time/SM
to
today
tomorrow
too
try/SDG
two
under
until
up
us
use/SDG
usual/YU
very
visit/SDGA
walk/SDG
want/SDG
was
we
week/SM
went
were
what
when
where
which
who
why
will
with
word/SM
work/SDG
world/SM
would
write/SGA
written
wrote
year/SM
yes
you
your
