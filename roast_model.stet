// Learns from a roastery's logs which roasts pass the cupping panel.

pub module
