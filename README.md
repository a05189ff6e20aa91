# Manuscript Query Settlements

An HTTP service where editors raise queries on a manuscript, its author settles them, and
typesetters collect the text once none is open.
