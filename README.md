# Visibility Timeout Queue

A message queue over TCP, with visibility timeouts, receipt handles and dead-letter queues.
