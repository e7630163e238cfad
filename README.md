# importance

A process manager, as a Stet package. It passes importance from visible apps to the services that they use, through chains and cycles, and decides who runs, who is frozen and who is ended.
