# Shared Proof Blackboard

A TCP server where mathematicians work on different branches of one proof. So far it keeps the group's inference rules.
