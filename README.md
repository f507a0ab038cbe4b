# The Audit Duel

An HTTP service for training auditors. One player plants mistakes in an invented company's books,
and the other spends limited hours following the paperwork.
