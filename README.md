# Kennel Yard Traffic Board

A TCP server that mirrors where every boarded dog is, and clears handlers' routes so that dogs who must stay apart never share a passage.
