# Notes

## Open questions
- **Whose hands does the "least possible packing time" count on?** Friends pack at the same time, so
  a figure that assumed no help could exceed the time really required. It therefore assumes that
  everyone helps as well as the rules allow.
- **May I pack a friend's thing?** The spec doesn't say. Here you may if it's in the way of one of
  yours, and otherwise not, so that nobody can hold your blanket hostage or clear away your cake.

## Rules that always hold
1. Nothing is packed while another thing rests on it or needs it.
2. My packing estimate never exceeds the time I really need, counting friends' things in the way.
3. The storm's hour never changes, whatever anyone does.
4. The rain soaks exactly the things that weren't fully packed when it came.
5. Nobody moves out of turn, or does two things at once.
6. A friend who leaves or falls silent can't hold up the picnic.
