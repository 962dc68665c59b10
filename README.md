# touchpad
Turns finger contacts on a one-button touchpad into mouse events.
