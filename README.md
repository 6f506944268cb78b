# trialgrid

Plans the trial dispersion measures (DMs) for a pulsar search. examples/survey.json shows its
settings.
