# Hammer the Warning Label

Two rival steelpan tuners beat the dull label on an oil drum into rhyming boasts, and you judge.
