// Learns the rhythm of the messages on a CAN bus, and separates late senders from messages that
// were delayed by heavier traffic.

pub module
