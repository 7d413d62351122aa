# Which Field Filled the Bin

An HTTP service on Postgres that works out what each insured field produced, from bin measurements,
load records and sales.
