# Hatchery pump rotation
A library for a trout hatchery's C monitoring daemon. It chooses which pumps and aerators run.
