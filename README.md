# recast

Recasts historical business counts into a revised industry classification. See SPEC.md.
