# Notes

## Open questions about the spec
- **Where is "the button"?** The spec doesn't say how to tell a thumb from a finger. Here the caller
  says where the button's strip begins, and a thumb is a contact that lands on that strip.
- **What should typing do?** The spec only lists it as an input. Here it makes the pad ignore hands
  that brush it, and never blocks the physical click.

## Rules that must always hold
1. Adding or lifting a finger never makes the pointer jump.
2. A button is released as the same button that was pressed, even if the finger count changed.
3. No button stays down after I've taken my hand away.
4. Slow movement adds up: no fraction of a pixel is lost.
5. A thumb resting on the button changes nothing that my fingers do.
6. A click lands where I aimed it, even if my finger wobbles.
7. Brushing the pad while I type never clicks, scrolls or moves the pointer.
