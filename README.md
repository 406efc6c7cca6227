# roast_model

A Stet package that learns from a roastery's logs which roasts pass the cupping panel.
