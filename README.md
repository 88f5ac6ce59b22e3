# broker
A memory broker that lends spare pages to running threads and asks for them back, choosing whom to
shrink by the extra disk work it causes.
