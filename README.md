# Vehicle Bus Timing Reader

A library for C++ that learns the rhythm of the messages on a CAN bus, and separates late senders
from messages that were delayed by heavier traffic.
